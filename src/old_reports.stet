// Recognizes the reports that an earlier run wrote, so that src/output.stet knows what it may
// replace.
import csv
import ./cast
import ./columns {
  ListColumn, list_header, map_header, named_list_header, unknown_header, unused_header,
}
import ./reports { Report, list_prefix, map_name, new_takes_name, unknown_name, unused_name }

pub type Kind = audio_map | unused_takes | recording_list | new_takes | unknown_files

// Returns none if no report has such a name.
pub fn kind_of(name: Str) -> Kind? {
  if name == map_name { return :audio_map }
  if name == unused_name { return :unused_takes }
  if name == new_takes_name { return :new_takes }
  if name == unknown_name { return :unknown_files }

  actor = try (try name.strip_prefix(list_prefix)).strip_suffix(".csv")
  if actor == cast.slug(actor) { :recording_list } else { none }
}

// Whether a file is a report that still has its columns, and in which nobody has logged a take or
// changed a status.
pub fn is_untouched(name: Str, contents: [u8]) -> Bool {
  claim if result and name.starts_with(list_prefix) {
    body_of(:recording_list, contents) is some(body)
      and csv.rows(body, ',') returns rows
      and every row in rows {
        row.get(Int(ListColumn.file)) == "" and row.get(Int(ListColumn.status)) == ""
      }
  }

  claim if result and name == "new-takes.csv" {
    body_of(:new_takes, contents) is some(body)
      and csv.rows(body, ',') returns rows
      and every row in rows { row.get(Int(ListColumn.status)) == "unreviewed" }
  }

  kind = kind_of(name) else return false
  body = body_of(kind, contents) else return false
  match kind {
    :audio_map | :unused_takes | :unknown_files => true
    :recording_list => rows_of(body) is some(rows) and rows.all(row => is_unfilled(row))
    :new_takes => rows_of(body) is some(rows) and rows.all(row => is_unreviewed(row))
  }
}

fn is_unfilled(row: [Text]) -> Bool {
  row.get(Int(ListColumn.file)) == "" and row.get(Int(ListColumn.status)) == ""
}

fn is_unreviewed(row: [Text]) -> Bool { row.get(Int(ListColumn.status)) == "unreviewed" }

// Whether a file is named like a recording list, and none of these reports would take its place.
pub fn is_nobodys_list(name: Str, files: [Report]) -> Bool {
  name.starts_with(list_prefix) and name.ends_with(".csv") and files.all(file => file.name != name)
}

pub fn is_empty_list(contents: [u8]) -> Bool {
  body_of(:recording_list, contents) is some(body) and body.bytes.all(byte => byte is '\n' | '\r')
}

// Returns what follows the header, or none if this isn't text that has such a report's header.
fn body_of(kind: Kind, contents: [u8]) -> Str? {
  text = try contents.utf8()
  match kind {
    :audio_map => text.strip_prefix(map_header)
    :unused_takes => text.strip_prefix(unused_header)
    :recording_list => text.strip_prefix(list_header) else text.strip_prefix(named_list_header)
    :new_takes => text.strip_prefix(list_header)
    :unknown_files => text.strip_prefix(unknown_header)
  }
}

fn rows_of(body: Str) -> List<List<Text>>? {
  csv.rows(body, ',') catch _ { none }
}
