// Reads the studio's log of takes.
import unicode
import ./clips { Status, Take }
import ./sheets { Mistake }

// Returns the takes in the order they were logged. A file may be logged only once, or else one row
// could approve the audio that another rejects.
pub fn read(text: Str) -> List<Take> {
  var takes = List<Take>(), row_of_file = Map<Text, Int>()
  sheets.each_row(text, ["file", "status", "character", "language", "delivery", "text"], row => {
    file = row.required("file")
    first_row = row_of_file.get_or_insert(file_key(file), row.number)
    if first_row != row.number {
      fail Mistake { message: "the file \"{file}\" is already logged in row {first_row}" }
    }

    status = read_status(row.required("status"))
    wording = row.wording()
    takes.push(Take { file, status, clip: sheets.read_clip(wording), wording })
  })

  takes
}

fn read_status(word: Str) -> Status {
  Status.from_name(word.lower_ascii())
    else fail Mistake { message: "the status \"{word}\" isn't approved, unreviewed or rejected" }
}

// Gives one key to the spellings of a path that a Mac or Windows takes for the same file.
fn file_key(file: Str) -> Text {
  path = unicode.name_key(file).replace("\\", "/")
  path.split('/').filter(name => name != "" and name != ".").join("/")
}
