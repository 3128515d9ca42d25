// What the script asks for and what the studio has recorded, in terms that can be compared.
import unicode
import ./speech { Speech }

// A character in one language. Its names are in lower case.
pub data Role { character: Text, language: Text }

// All that a take has to share with a line to be used for it.
pub data Clip { role: Role, delivery: Text, speech: Speech }

// A clip as someone wrote it down, which is how the reports show it.
pub data Wording { character: Text, language: Text, delivery: Text, text: Text }

// One place where the app plays a clip: a plain line, or one way to fill in a template.
pub data Cue {
  line: Text,
  items: Text,  // What fills the template's slots, as in "animal=cat;number=2".
  actor: Text,
  wording: Wording,
  clip: Clip,
}

pub type Status = approved | unreviewed | rejected

pub data Take {
  file: Text,
  status: Status,
  wording: Wording,
  clip: Clip,
  is_missing: Bool = false,  // Its file was looked for, and is absent or empty.
}

pub fn Role.new(character: Str, language: Str) -> Role {
  Role { character: unicode.name_key(character), language: unicode.name_key(language) }
}

// Whether this is the clip that's written here: it has these names in lower case, the speech of
// this text in this language, and the pronunciations that the text marks.
pub spec fn Wording.reads_as(self, clip: Clip) -> Bool {
  opaque

  is_key_of(clip.role.character, @character)
    and is_key_of(clip.role.language, @language)
    and is_key_of(clip.delivery, @delivery)
    and (Speech.read(@text, clip.role.language) returns spoken and spoken == clip.speech)
    and unicode.nfc(@text) returns _
    and speech.has_marks(unicode.nfc(@text), clip.speech.pronunciations)
}

spec fn is_key_of(key: Str, name: Str) -> Bool {
  unicode.name_key(name) returns _ and key == unicode.name_key(name)
}

pub fn Wording.clip(self) -> Clip {
  claim if succeeds { @reads_as(result) }

  role = Role(@character, @language)
  Clip { role, delivery: unicode.name_key(@delivery), speech: Speech.read(@text, role.language) }
}

test "names are compared without their case" {
  first = Wording { character: "Zoé", language: "fr-CA", delivery: "Calm", text: "Bravo !" }
  second = Wording { character: "ZOE\u{301}", language: "fr-ca", delivery: "calm", text: "bravo" }
  expect first.clip() == second.clip()
}
