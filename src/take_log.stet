// Reads the studio's log of takes.
import ./clips { Status, Take }
import ./file_paths { file_key, is_absolute }
import ./sheets { Mistake }
import ./take_names { Tag }

// Returns the takes in the order they were logged, but not always with the status that's written:
// an unreviewed one comes back as rejected if a rejected row has its code and number. A file may be
// logged only once, or else one row could approve the audio that another rejects.
pub fn read(text: Str, has_audio_folder: Bool = false) -> List<Take> {
  // Each take has the clip that its wording reads as.
  claim if succeeds {
    every logged in result { logged.wording.reads_as(logged.clip) }
  }

  // The log alone never makes a take missing.
  claim if succeeds {
    every logged in result { not logged.is_missing }
  }

  // No file is in two takes. That other spellings of its path count too is only tested.
  claim if succeeds { result.all_distinct(logged => logged.file) }

  // A take that's still unreviewed doesn't have the code and number of a rejected one.
  claim if succeeds {
    every logged in result {
      logged.status is not :unreviewed or has_no_rejected_copy(logged, result)
    }
  }

  var takes = List<Take>(), row_of_file = Map<Text, Int>()
  sheets.each_row(text, ["file", "status", "character", "language", "delivery", "text"], row => {
    invariant every logged in takes { row_of_file.has(file_key(logged.file)) }

    file = row.required("file")
    key = file_key(file)
    if has_audio_folder and (is_absolute(file) or key.cut('/').0 == "..") {
      fail Mistake { message: "the path \"{file}\" has to start from --audio and stay inside it" }
    }

    if row_of_file.get(key) is some(first_row) {
      fail Mistake { message: "the file \"{file}\" is already logged in row {first_row}" }
    }

    row_of_file[key] = row.number
    status = read_status(row.required("status"))
    wording = row.wording()
    takes.push(Take { file, status, clip: sheets.read_clip(wording), wording })
  })

  prove takes.all_distinct(logged => logged.file)
  reject_copies(takes)
}

// Files that have one code and number are copies of one take, so a rejection covers all of them
// that haven't been reviewed.
fn reject_copies(take log: List<Take>) -> List<Take> {
  claim every logged in result {
    logged.status is :approved or Tag.of_logged(logged.file) returns _
  }

  // Just those copies change, and only in their status.
  claim result.size == (old log).size
  claim every at, written in old log {
    if written.status is :unreviewed and not has_no_rejected_copy(written, old log) {
      result[at] == Take { ..written, status: :rejected }
    } else {
      result[at] == written
    }
  }

  claim if (old log).all_distinct(logged => logged.file) {
    result.all_distinct(logged => logged.file)
  }

  rejected = rejected_tags(log)
  for edit logged in log {
    if logged.status is :unreviewed
        and Tag.of_logged(logged.file) is some(tag)
        and rejected.has(tag) {
      logged.status = :rejected
    }
  }

  log
}

fn rejected_tags(log: [Take]) -> Set<Tag> {
  claim every logged in log {
    logged.status is not :rejected
      or (Tag.of_logged(logged.file) returns _
        and if Tag.of_logged(logged.file) is some(tag) { result.has(tag) })
  }

  claim every tag in result {
    any logged in log {
      logged.status is :rejected and Tag.of_logged(logged.file) == tag
    }
  }

  var tags = Set<Tag>()
  for logged in log {
    if logged.status is :rejected and Tag.of_logged(logged.file) is some(tag) { _ = tags.add(tag) }
  }

  tags
}

pub spec fn has_no_rejected_copy(logged: Take, log: [Take]) -> Bool {
  Tag.of_logged(logged.file) returns _
    and if Tag.of_logged(logged.file) is some(tag) {
      every other in log {
        other.status is not :rejected
          or (Tag.of_logged(other.file) returns _ and Tag.of_logged(other.file) != tag)
      }
    }
}

fn read_status(word: Str) -> Status {
  // A status is known by its name alone, so "not approved" never passes for approved.
  claim if succeeds { result.name == word.lower_ascii() }

  Status.from_name(word.lower_ascii())
    else fail Mistake { message: "the status \"{word}\" isn't approved, unreviewed or rejected" }
}
