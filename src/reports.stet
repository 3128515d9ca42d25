// Turns a plan's tables into the files that a run writes, and its summary.
import csv
import unicode
import ./cast
import ./columns {
  ListColumn, list_header, list_width, map_header, named_list_header, unknown_header, unused_header,
}
import ./file_paths
import ./tables { AudioTables, Rows, Tables }

pub data Report { name: Text, contents: Text }

pub const map_name = "audio-map.csv"
pub const unused_name = "unused-takes.csv"
pub const list_prefix = "record-"
pub const new_takes_name = "new-takes.csv"
pub const unknown_name = "unknown-files.csv"

pub fn render(tables: Tables) -> List<Report> {
  var reports: List<Report> = [
    Report { name: map_name, contents: map_header + for_programs(tables.audio_map) },
    Report { name: unused_name, contents: unused_header + for_programs(tables.unused_takes) },
  ]

  header = if tables.audio is none { list_header } else { named_list_header }
  for actor, rows in tables.recording_lists {
    reports.push(Report { name: list_name(actor), contents: header + for_people(rows) })
  }

  if tables.audio is some(audio) {
    reports.push(Report {
      name: new_takes_name,
      contents: list_header + for_the_log(audio.new_takes),
    })

    reports.push(Report {
      name: unknown_name,
      contents: unknown_header + for_programs(audio.unknown_files),
    })
  }

  reports
}

fn list_name(actor: Str) -> Text { "{list_prefix}{cast.slug(actor)}.csv" }

fn for_programs(rows: Rows) -> Text { encode(csv.Writer.for_programs(',', line_ending: :lf), rows) }

fn for_people(rows: Rows) -> Text {
  formats = List.filled(list_width, csv.ColumnFormat.words)
  encode(csv.Writer.for_people(',', formats, line_ending: :lf), rows)
}

// The log reads a file's name just as it's written, so that cell can't have a spreadsheet's guard.
fn for_the_log(rows: Rows) -> Text {
  var text = ""
  for row in rows {
    text.add(for_programs([[safe_to_paste(row[Int(ListColumn.file)])]]).trim_suffix("\n"))
    text.add(",{for_people([row[Int(ListColumn.status)..]])}")
  }

  text
}

// Puts ./ before a path that a spreadsheet would run as a formula, or that the log would misread.
fn safe_to_paste(file: Str) -> Text {
  is_at_risk = file.bytes is ['=' | '+' | '-' | '@', ..]
    or unicode.trim(file) != file
    or file_paths.is_absolute(file)
  if is_at_risk { "./{file}" } else { file }
}

fn encode(take writer: csv.Writer, rows: Rows) -> Text {
  for row in rows { writer.write_row(row) }
  writer.take_text()
}

pub fn summary(tables: Tables) -> Text {
  reused = tables.files_played()
  to_record = tables.clips_to_record()
  needed = (reused + to_record).with_noun("clip", "clips")
  var lines: List<Text> = [
    "{needed} needed: {reused.with_commas()} reused, {to_record.with_commas()} to record",
  ]

  for actor, rows in tables.recording_lists { lines.push("  {actor}: {rows.size.with_commas()}") }
  lines.push("{tables.unused_takes.size.with_noun("take", "takes")} unused")
  if tables.audio is some(audio) { lines.push(audio_summary(audio)) }
  lines.join("\n")
}

fn audio_summary(audio: AudioTables) -> Text {
  found = audio.new_takes.size.with_commas()
  missing = audio.missing_takes.with_commas()
  "Audio: {found} found, {missing} missing, {audio.unknown_files.size.with_commas()} unknown"
}
