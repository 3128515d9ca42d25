import ./sheets { Invalid }
import ./test_helpers/codes
import ./test_helpers/headers

fn read_rows(rows: Str, has_audio_folder: Bool = false) -> List<Take> {
  read(headers.log + rows, has_audio_folder)
}

test "takes are read in order" {
  takes = read_rows("b.wav,Approved,Owl,en,calm,Hello!\na.wav, REJECTED ,Owl,en,,[A|name]")
  expect takes.map(logged => "{logged.file} {logged.status} {logged.clip.speech.words}")
    == ["b.wav approved hello", "a.wav rejected [a]"]
}

test "a status is never guessed" {
  expect read_rows("a.wav,rejcted,Owl,en,,Hi\nb.wav,,Owl,en,,Hi") fails Invalid {
    problems: [
      `row 2: the status "rejcted" isn't approved, unreviewed or rejected`,
      "row 3: the status is blank",
    ],
  }
}

test "a rejected file can't be approved by another row" {
  again = each("owl/a.wav", "Owl/A.WAV", "./owl//a.wav", `owl\a.wav`, "fox/../owl/a.wav")
  expect read_rows("{again},approved,Owl,en,,Hi\nowl/a.wav,rejected,Owl,en,,Hi") fails Invalid {
    problems: [`row 3: the file "owl/a.wav" is already logged in row 2`],
  }
}

test "a rejection covers an unreviewed row with its code and number, whatever the words" {
  rows: List<Text> = [
    "bo-{codes.hello}-1.wav,rejected,Fox,es,,Hola",
    "old\\ann-{codes.hello.upper_ascii()}-01.ogg,unreviewed,Owl,en,,Hello",
  ]
  expect read_rows(each(rows, rows.reversed()).join("\n")).all(logged => logged.status is :rejected)
  expect read_rows("a/1.wav,rejected,Owl,en,,Hi\nb/1.wav,unreviewed,Owl,en,,Hi")[1].status
    is :unreviewed
}

test "a path that's absolute or leads out is a mistake only if there's an audio folder" {
  file =
    each("/a.wav", `\\nas\a.wav`, `C:\a.wav`, "d:/a.wav", "..", "../audio/a.wav", `x\..\..\a.wav`)
  row = "{file},{each("approved", "rejected")},Owl,en,,Hi"
  expect read_rows(row).size == 1
  expect read_rows(row, has_audio_folder: true) fails Invalid { .. }
}

test "a path may take a detour inside the audio folder" {
  file = each("x/../a.wav", "./a.wav", "..a.wav", "..x/a.wav", "a:b.wav")
  expect read_rows("{file},approved,Owl,en,,Hi", has_audio_folder: true).size == 1
}

test "a file is the same however its accents are written" {
  again = each("É.wav", "e\u{301}.wav")
  expect read_rows("{again},approved,Owl,en,,Hi\né.wav,rejected,Owl,en,,Hi") fails Invalid {
    problems: [`row 3: the file "é.wav" is already logged in row 2`],
  }
}

test "a take can't be a template" {
  expect read_rows(`a.wav,approved,Owl,en,,{number}`) fails Invalid {
    problems: [`row 2: in "{number}": braces belong only around a slot in the script's text`],
  }
}

test "a recording list's row is read wherever the log has room for it" {
  // A spreadsheet leaves the heading blank, if the row was pasted into a log of six columns.
  heading = each("lines", "")
  takes = read("{headers.log_columns},{heading}\na.wav,approved,Owl,en,,Hi,a")
  expect takes.map(logged => logged.wording.text) == ["Hi"]
}

test "a stray comma doesn't cut a take's text short" {
  expect read_rows("a.wav,approved,Owl,en,,Hello, friend") fails Invalid {
    problems: ["line 2: a row has a different number of cells than the header"],
  }
}

test "a stray comma is refused even if the rest of the text lands in the column for lines" {
  header = "{headers.log_columns},lines\n"
  expect read(header + "a.wav,approved,Owl,en,,Well done, Sam!") fails Invalid {
    problems: [
      "row 2: the cell after the text opens with a space: quotes only help if that cell is the rest of the text, so put both in one pair if it is, or else drop that space",
    ],
  }
}

test "a file's name keeps its apostrophe" {
  takes = read_rows("'90s.wav,approved,Owl,en,,'-ing\n90s.wav,rejected,Owl,en,,Hi")
  expect takes.map(logged => "{logged.file} {logged.wording.text}")
    == ["'90s.wav -ing", "90s.wav Hi"]
}
