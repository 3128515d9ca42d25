// Reads the studio's log of takes.
import unicode
import ./clips { Status, Take }
import ./sheets { Mistake }

// Returns the takes in the order they were logged. A file may be logged only once, or else one row
// could approve the audio that another rejects.
pub fn read(text: Str, has_audio_folder: Bool = false) -> List<Take> {
  // Each take has the clip that its wording reads as.
  claim if succeeds {
    every logged in result { logged.wording.reads_as(logged.clip) }
  }

  // The log alone never makes a take missing.
  claim if succeeds {
    every logged in result { not logged.is_missing }
  }

  // No file is in two takes. That other spellings of its path count too is only tested.
  claim if succeeds { result.all_distinct(logged => logged.file) }

  var takes = List<Take>(), row_of_file = Map<Text, Int>()
  sheets.each_row(text, ["file", "status", "character", "language", "delivery", "text"], row => {
    invariant every logged in takes { row_of_file.has(file_key(logged.file)) }

    file = row.required("file")
    key = file_key(file)
    if has_audio_folder and (is_absolute(file) or key.cut('/').0 == "..") {
      fail Mistake { message: "the path \"{file}\" has to start from --audio and stay inside it" }
    }

    if row_of_file.get(key) is some(first_row) {
      fail Mistake { message: "the file \"{file}\" is already logged in row {first_row}" }
    }

    row_of_file[key] = row.number
    status = read_status(row.required("status"))
    wording = row.wording()
    takes.push(Take { file, status, clip: sheets.read_clip(wording), wording })
  })

  takes
}

fn read_status(word: Str) -> Status {
  // A status is known by its name alone, so "not approved" never passes for approved.
  claim if succeeds { result.name == word.lower_ascii() }

  Status.from_name(word.lower_ascii())
    else fail Mistake { message: "the status \"{word}\" isn't approved, unreviewed or rejected" }
}

pub fn is_absolute(file: Str) -> Bool {
  file.replace("\\", "/").bytes is ['/', ..] | ['a'..='z' | 'A'..='Z', ':', '/', ..]
}

// Gives one key to the spellings of a path that a Mac or Windows takes for the same file.
pub fn file_key(file: Str) -> Text {
  path = unicode.name_key(file).replace("\\", "/")
  var names = List<Str>()
  for name in path.split('/') {
    match name {
      "" | "." => {}
      ".." if names.last() is some(folder) and folder != ".." => _ = names.pop()
      else => names.push(name)
    }
  }

  names.join("/")
}
