// Turns a plan's tables into the files that a run writes, and its summary.
import csv
import unicode
import ./cast
import ./file_paths
import ./tables { AudioTables, Rows, Tables }

pub data Report { name: Text, contents: Text }

const map_name = "audio-map.csv"
const map_header = "line,items,file,status,character,language,delivery,text\n"

const unused_name = "unused-takes.csv"
const unused_header = "file,reason,character,language,delivery,text\n"

// A recording list starts with the take log's columns, so that its rows can be filled in and pasted
// there. Excel needs the byte-order mark to show accents.
const list_prefix = "record-"
const list_header = "\u{feff}file,status,character,language,delivery,text,lines\n"
const named_list_header = "\u{feff}file,status,character,language,delivery,text,lines,save as,why\n"

const new_name = "new-takes.csv"  // It has a recording list's columns.

const unknown_name = "unknown-files.csv"
const unknown_header = "file\n"

pub fn render(tables: Tables) -> List<Report> {
  var reports: List<Report> = [
    Report { name: map_name, contents: map_header + for_programs(tables.audio_map) },
    Report { name: unused_name, contents: unused_header + for_programs(tables.unused_takes) },
  ]

  header = if tables.audio is none { list_header } else { named_list_header }
  for actor, rows in tables.recording_lists {
    reports.push(Report { name: list_name(actor), contents: header + for_people(rows) })
  }

  if tables.audio is some(audio) {
    reports.push(Report { name: new_name, contents: list_header + for_the_log(audio.new_takes) })
    reports.push(Report {
      name: unknown_name,
      contents: unknown_header + for_programs(audio.unknown_files),
    })
  }

  reports
}

fn list_name(actor: Str) -> Text { "{list_prefix}{cast.slug(actor)}.csv" }

fn for_programs(rows: Rows) -> Text { encode(csv.Writer.for_programs(',', line_ending: :lf), rows) }

fn for_people(rows: Rows) -> Text {
  encode(csv.Writer.for_people(',', List.filled(7, csv.ColumnFormat.words), line_ending: :lf), rows)
}

// The log reads a file's name just as it's written, so that cell can't have a spreadsheet's guard.
fn for_the_log(rows: Rows) -> Text {
  var text = ""
  for row in rows {
    text.add(for_programs([[safe_to_paste(row[0])]]).trim_suffix("\n"))
    text.add(",{for_people([row[1..]])}")
  }

  text
}

// Puts ./ before a path that a spreadsheet would run as a formula, or that the log would misread.
fn safe_to_paste(file: Str) -> Text {
  is_at_risk = file.bytes is ['=' | '+' | '-' | '@', ..]
    or unicode.trim(file) != file
    or file_paths.is_absolute(file)
  if is_at_risk { "./{file}" } else { file }
}

fn encode(take writer: csv.Writer, rows: Rows) -> Text {
  for row in rows { writer.write_row(row) }
  writer.take_text()
}

// Returns how a report with this name begins, or none if no report has such a name. A recording
// list may have `named_list_header` instead.
pub fn header_for(name: Str) -> Text? {
  if name == map_name { return map_header }
  if name == unused_name { return unused_header }
  if name == new_name { return list_header }
  if name == unknown_name { return unknown_header }

  actor = try (try name.strip_prefix(list_prefix)).strip_suffix(".csv")
  if actor == cast.slug(actor) { list_header } else { none }
}

// Whether a file is a report that still has its columns, and in which nobody has logged a take or
// changed a status.
pub fn is_untouched(name: Str, contents: [u8]) -> Bool {
  claim if result and name.starts_with(list_prefix) {
    contents.utf8() is some(text)
      and list_body(text) is some(body)
      and csv.rows(body, ',') returns rows
      and every row in rows { row.size >= 2 and row[0] == "" and row[1] == "" }
  }

  claim if result and name == "new-takes.csv" {
    contents.utf8() is some(text)
      and text.strip_prefix(list_header) is some(body)
      and csv.rows(body, ',') returns rows
      and every row in rows { row.size >= 2 and row[1] == "unreviewed" }
  }

  header = header_for(name) else return false
  text = contents.utf8() else return false
  if header != list_header { return text.starts_with(header) }

  body =
    (if name == new_name { text.strip_prefix(header) } else { list_body(text) }) else return false
  rows = csv.rows(body, ',') catch _ { return false }
  if name == new_name { return rows.all(row => row is [_, "unreviewed", ..]) }
  rows.all(row => row is ["", "", ..])
}

// Returns what follows the header of a recording list, which was made with or without --audio.
fn list_body(text: Str) -> Str? {
  text.strip_prefix(list_header) else text.strip_prefix(named_list_header)
}

// Whether a file is named like a recording list, and none of these reports would take its place.
pub fn is_nobodys_list(name: Str, files: [Report]) -> Bool {
  name.starts_with(list_prefix) and name.ends_with(".csv") and files.all(file => file.name != name)
}

pub fn is_empty_list(contents: [u8]) -> Bool {
  contents.utf8() is some(text)
    and list_body(text) is some(body)
    and body.bytes.all(byte => byte is '\n' | '\r')
}

pub fn summary(tables: Tables) -> Text {
  reused = tables.files_played()
  missing = tables.clips_to_record()
  needed = (reused + missing).with_noun("clip", "clips")
  var lines: List<Text> = [
    "{needed} needed: {reused.with_commas()} reused, {missing.with_commas()} to record",
  ]

  for actor, rows in tables.recording_lists { lines.push("  {actor}: {rows.size.with_commas()}") }
  lines.push("{tables.unused_takes.size.with_noun("take", "takes")} unused")
  if tables.audio is some(audio) { lines.push(audio_summary(audio)) }
  lines.join("\n")
}

fn audio_summary(audio: AudioTables) -> Text {
  found = audio.new_takes.size.with_commas()
  missing = audio.missing_takes.with_commas()
  "Audio: {found} found, {missing} missing, {audio.unknown_files.size.with_commas()} unknown"
}
