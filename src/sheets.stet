// Reads a CSV file that people keep in a spreadsheet, and gathers the mistakes in its rows.
import csv
import unicode
import ./clips { Clip, Wording }

// What's wrong with the row that's being read.
pub data Mistake { message: Text }

// All that's wrong with a sheet. Each problem says where it is.
pub data Invalid { problems: List<Text> }

pub data Row {
  number: Int,
  cells: Map<Text, Text>,  // The cells that aren't blank, by their column's name in lower case.
}

pub fn Row.optional(self, column: Str) -> Text { @cells.get(column) else "" }

pub fn Row.required(self, column: Str) -> Text {
  @cells.get(column) else fail Mistake { message: "the {column} is blank" }
}

pub fn Row.wording(self) -> Wording {
  Wording {
    character: @required("character"),
    language: @required("language"),
    delivery: @optional("delivery"),
    text: @required("text"),
  }
}

pub fn read_clip(wording: Wording) -> Clip {
  claim if succeeds { wording.reads_as(result) }

  wording.clip() catch e {
    fail Mistake { message: "in \"{wording.text}\": {e.message}" }
  }
}

// Calls `handle` with each row that isn't blank. The sheet must have `columns`, and may have more.
pub fn each_row(text: Str, columns: [Str], handle: fn(Row) fails Mistake) {
  var problems = List<Text>()
  {
    var reader = open(text, columns)
    while reader.next() {
      row = current_row(reader)
      if row.cells.is_empty() { continue }
      if is_text_split(reader) {
        problems.push("row {row.number}: {split_text_advice}")
        continue
      }

      handle(row) catch mistake { problems.push("row {row.number}: {mistake.message}") }
    }
  } catch csv.ParseError(e) {
    problems.push("line {e.line}: {e.kind.message()}")
  }

  if not problems.is_empty() { fail Invalid { problems } }
}

fn open(text: Str, columns: [Str]) -> csv.Reader {
  from text

  var reader = csv.named_reader(text, separator_of(text, columns))
  reader.rename_columns(name => unicode.name_key(name))
  missing = columns.filter(column => not reader.names.has(column))
  if not missing.is_empty() {
    fail Invalid { problems: missing.map(column => "the header has no \"{column}\" column") }
  }

  reader
}

// Returns the separator that finds the most of these columns in the header.
fn separator_of(text: Str, columns: [Str]) -> csv.Separator {
  // A tab wins a tie, since the others would trim it from the headings.
  separators: List<csv.Separator> = ['\t', ',', ';', '|']
  var best: csv.Separator = ',', most_found = 0
  for separator in separators {
    var reader = csv.reader(text, separator)
    _ = reader.next() catch _ { continue }  // The header's quotes don't fit this separator.
    found = reader.row.count(name => columns.has(unicode.name_key(name)))
    if found > most_found { (best, most_found) = (separator, found) }
  }

  best
}

const split_text_advice = "the cell after the text opens with a space: quotes only help if that cell is the rest of the text, so put both in one pair if it is, or else drop that space"

// A row that's typed as `…,Well done, Sam!` has the right number of cells if it leaves out an empty
// last one. Only the space gives it away, and not even that if the text has one before it too.
fn is_text_split(reader: csv.Reader) -> Bool {
  at = reader.names.find("text") else return false
  next = reader.row.get(at + 1) else return false
  next.starts_with(" ") and not next.is_blank() and not reader.row[at].starts_with(" ")
}

fn current_row(reader: csv.Reader) -> Row {
  var cells = Map<Text, Text>()
  for at, cell in reader.row {
    // A row may have been pasted from a recording list, which writes "-ing" as "'-ing". But no list
    // writes a file's name or an id in these columns, and the app needs those exactly.
    column = reader.names[at]
    unescaped = if column is "file" | "line" | "item" { cell } else { without_guards(cell) }
    trimmed = unicode.trim(unescaped)
    if not trimmed.is_empty() { cells[column] = trimmed }
  }

  Row { number: reader.row_number, cells }
}

// The library would also drop the apostrophe of "'90s music", though no list puts one there.
fn without_guards(cell: Str) -> Text {
  bare = csv.unescape_formula(cell)
  if cell.starts_with("'") and not is_listed_with_apostrophe(bare) { "'{bare}" } else { bare }
}

fn is_listed_with_apostrophe(text: Text) -> Bool {
  var writer = csv.Writer.for_people(',', [csv.ColumnFormat.words])
  writer.write_row([text])
  writer.take_text().trim_prefix("\"").starts_with("'")
}
