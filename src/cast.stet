// Who voices each character in each language.
import unicode
import ./clips { Role }
import ./sheets { Mistake }

pub type Cast { actor_by_role: Map<Role, Text> }

pub fn Cast.read(text: Str) -> Cast {
  var actor_by_role = Map<Role, Text>(), actor_by_slug = Map<Text, Text>()
  sheets.each_row(text, ["character", "language", "actor"], row => {
    character = row.required("character")
    language = row.required("language")
    actor = row.required("actor")
    role = Role(character, language)
    if actor_by_role.get(role) is some(other) {
      fail Mistake { message: "{other} already voices {character} in {language}" }
    }

    actor_by_role[role] = enroll(edit actor_by_slug, actor)
  })

  Cast { actor_by_role }
}

// Returns the actor's name as it was first written. No two actors may have the same slug, or one's
// recording list would replace the other's.
fn enroll(edit actor_by_slug: Map<Text, Text>, actor: Str) -> Text {
  key = slug(actor)
  if key.is_empty() {
    fail Mistake { message: "the actor's name has no letter or digit" }
  }

  enrolled = actor_by_slug.get_or_insert(key, actor)
  if unicode.name_key(enrolled) != unicode.name_key(actor) {
    fail Mistake { message: "the actors \"{enrolled}\" and \"{actor}\" would share a file name" }
  }

  enrolled
}

pub fn Cast.actor_for(self, role: Role) -> Text? { @actor_by_role.get(role) }

pub fn Cast.actors(self) -> List<Text> {
  claim every role: Role {
    if @actor_for(role) is some(actor) { result.has(actor) }
  }

  Set.of(@actor_by_role.values()).keys()
}

// An actor's name as it appears in a file's name: small letters and digits, with hyphens between.
pub fn slug(actor: Str) -> Text {
  name = unicode.name_key(actor)
  unicode.split_where(name, char => not is_in_word(char)).filter(word => word != "").join("-")
}

fn is_in_word(char: Char) -> Bool {
  unicode.is_letter(char)
    or unicode.is_digit(char)
    or unicode.category(char) is :nonspacing_mark | :spacing_mark
}
