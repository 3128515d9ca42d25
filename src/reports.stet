// Turns a plan into the files that a run writes, and its summary.
import csv
import ./cast
import ./clips { Cue, Wording }
import ./matching { Plan }

pub data Report { name: Text, contents: Text }

const map_name = "audio-map.csv"
const map_header = "line,items,file,status,character,language,delivery,text\n"

const unused_name = "unused-takes.csv"
const unused_header = "file,reason,character,language,delivery,text\n"

// A recording list starts with the take log's columns, so that its rows can be filled in and pasted
// there. Excel needs the byte-order mark to show accents.
const list_prefix = "record-"
const list_header = "\u{feff}file,status,character,language,delivery,text,lines\n"

// An actor with nothing to record gets an empty list.
pub fn render(plan: Plan, actors: [Text]) -> List<Report> {
  var reports: List<Report> = [audio_map(plan), unused_takes(plan)]
  for actor in actors { reports.push(recording_list(plan, actor)) }
  reports
}

// Returns how a report with this name begins, or none if no report has such a name.
pub fn header_for(name: Str) -> Text? {
  if name == map_name { return map_header }
  if name == unused_name { return unused_header }

  actor = try (try name.strip_prefix(list_prefix)).strip_suffix(".csv")
  if actor == cast.slug(actor) { list_header } else { none }
}

// Whether a file is a report that still has its columns, and in which nobody has logged a take.
pub fn is_untouched(name: Str, contents: [u8]) -> Bool {
  header = header_for(name) else return false
  text = contents.utf8() else return false
  body = text.strip_prefix(header) else return false
  if header != list_header { return true }

  rows = csv.rows(body, ',') catch _ { return false }
  rows.all(row => row is ["", "", ..])
}

pub fn summary(plan: Plan, actors: [Text]) -> Text {
  reused = Set.of(plan.pairings.filter_map(pairing => pairing.reused?.file)).size
  needed = (reused + plan.to_record.size).with_noun("clip", "clips")
  var lines: List<Text> = [
    "{needed} needed: {reused.with_commas()} reused, {plan.to_record.size.with_commas()} to record",
  ]

  for actor in actors {
    lines.push("  {actor}: {work_for(plan, actor).size.with_commas()}")
  }

  lines.push("{plan.unused.size.with_noun("take", "takes")} unused")
  lines.join("\n")
}

fn audio_map(plan: Plan) -> Report {
  var rows = csv.Writer.for_programs(',', line_ending: :lf)
  for pairing in plan.pairings {
    logged = pairing.reused else continue
    cue = pairing.cue
    start: List<Text> = [cue.line, cue.items, logged.file, logged.status.name]
    rows.write_row(start + cells_of(cue.wording))
  }

  Report { name: map_name, contents: map_header + rows.take_text() }
}

fn unused_takes(plan: Plan) -> Report {
  var rows = csv.Writer.for_programs(',', line_ending: :lf)
  for unused in plan.unused {
    start: List<Text> = [unused.logged.file, unused.reason.label]
    rows.write_row(start + cells_of(unused.logged.wording))
  }

  Report { name: unused_name, contents: unused_header + rows.take_text() }
}

// The list is grouped by voice and delivery, so that the actor switches as seldom as possible.
fn recording_list(plan: Plan, actor: Str) -> Report {
  var work = work_for(plan, actor)
  work.sort_by(cues => {
    clip = cues[0].clip
    (clip.role.language[..], clip.role.character[..], clip.delivery[..])
  })

  var rows = csv.Writer.for_people(',', List.filled(7, csv.ColumnFormat.words), line_ending: :lf)
  for cues in work {
    var cells: List<Text> = ["", ""]
    cells += cells_of(cues[0].wording)
    cells.push(Set.of(cues.map(cue => cue.line)).keys().join(" / "))
    rows.write_row(cells)
  }

  Report { name: "{list_prefix}{cast.slug(actor)}.csv", contents: list_header + rows.take_text() }
}

// Returns the cues that wait for each of the actor's clips. A clip's cues share a role, and so an
// actor.
fn work_for(plan: Plan, actor: Str) -> List<[Cue]> {
  from plan

  var work = List<[Cue]>()
  for _, cues in plan.to_record {
    if cues[0].actor == actor { work.push(cues) }
  }

  work
}

fn cells_of(wording: Wording) -> List<Text> {
  [wording.character, wording.language, wording.delivery, wording.text]
}
