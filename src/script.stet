// Reads the app's current script, and expands it into cues.
import ./cast { Cast }
import ./clips { Cue, Role, Wording }
import ./sheets { Mistake }
import ./templates { Template }
import ./word_lists { WordLists }

// Each plain line and each filling of a template counts toward `max_lines`.
pub fn read(text: Str, lists: WordLists, cast: Cast, max_lines: Size = 1_000_000) -> List<Cue> {
  claim if succeeds { result.size <= max_lines }

  // Each cue has the clip that its wording reads as, and the actor who is cast for that clip.
  claim if succeeds {
    every cue in result {
      cue.wording.reads_as(cue.clip) and cast.actor_for(cue.clip.role) == cue.actor
    }
  }

  var cues = List<Cue>(), row_of_line = Map<(Text, Text), Int>(), room = max_lines
  sheets.each_row(text, ["line", "character", "language", "delivery", "text"], row => {
    invariant cues.size + room <= max_lines

    line = row.required("line")
    written = row.wording()
    role = Role(written.character, written.language)
    first_row = row_of_line.get_or_insert((line, role.language), row.number)
    if first_row != row.number {
      fail Mistake { message: "the line \"{line}\" is already in row {first_row}" }
    }

    actor = cast.actor_for(role)
      else fail Mistake { message: "nobody is cast as {written.character} in {written.language}" }

    template = Template.read(written.text, lists, role.language)
    count = template.count_up_to(room) else fail Mistake {
      message: "this row would expand the script to more than {max_lines.with_commas()} lines",
    }

    room -= count  // Even if a filling has a mistake, so that the limit bounds the work too.

    // Marks are read after the slots are filled, so that a slot can be in a mark or bring its own.
    for expansion in template.expand() {
      wording = Wording { ..written, text: expansion.text }
      cues.push(Cue {
        line,
        items: expansion.items,
        actor,
        clip: sheets.read_clip(wording),
        wording,
      })
    }
  })

  cues
}
