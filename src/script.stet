// Reads the app's current script, and expands it into cues.
import ./cast { Cast }
import ./clips { Cue, Role, Wording }
import ./sheets { Mistake }
import ./templates
import ./word_lists { WordLists }

pub fn read(text: Str, lists: WordLists, cast: Cast) -> List<Cue> {
  // Each cue has the clip that its wording reads as, and the actor who is cast for that clip.
  claim if succeeds {
    every cue in result {
      cue.wording.reads_as(cue.clip) and cast.actor_for(cue.clip.role) == cue.actor
    }
  }

  var cues = List<Cue>(), row_of_line = Map<(Text, Text), Int>()
  sheets.each_row(text, ["line", "character", "language", "delivery", "text"], row => {
    line = row.required("line")
    written = row.wording()
    role = Role(written.character, written.language)
    first_row = row_of_line.get_or_insert((line, role.language), row.number)
    if first_row != row.number {
      fail Mistake { message: "the line \"{line}\" is already in row {first_row}" }
    }

    actor = cast.actor_for(role)
      else fail Mistake { message: "nobody is cast as {written.character} in {written.language}" }

    // Marks are read after the slots are filled, so that a slot can be in a mark or bring its own.
    for expansion in templates.expand(written.text, lists, role.language) {
      wording = Wording { ..written, text: expansion.text }
      cues.push(Cue {
        line,
        items: expansion.items,
        actor,
        clip: sheets.read_clip(wording),
        wording,
      })
    }
  })

  cues
}
