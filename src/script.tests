import ./sheets { Invalid }
import ./test_helpers/headers

fn read_rows(rows: Str, max_lines: Size = 1_000_000) -> List<Cue> {
  lists = WordLists.read("list,language,item,text,sound\nletter,en,a,A,[a|æ]\nletter,en,b,B,[b|b]")
  cast = Cast.read(headers.cast + "Owl,en,Ann\nOwl,es,Inés")
  read(headers.script + rows, lists, cast, max_lines)
}

test "a line has a cue in each language, for that language's actor" {
  cues = read_rows("hi,Owl,en,warm,Hello!\nhi,owl,ES,warm,¡Hola!")
  expect cues.map(cue => "{cue.line} {cue.actor} {cue.clip.delivery} {cue.wording.text}")
    == ["hi Ann warm Hello!", "hi Inés warm ¡Hola!"]
}

test "a slot can be in a mark, or bring its own" {
  cues = read_rows(`says,Owl,en,,[{letter}|name] says {letter.sound}`)
  expect cues.map(cue => cue.items) == ["letter=a", "letter=b"]
  expect cues.map(cue => cue.clip.speech.pronunciations.join(" ")) == ["name æ", "name b"]
}

test "a line that can't be recorded is refused, and not skipped" {
  expect read_rows(
    "hi,Owl,en,,Hi\nhi,Owl,EN,,Ho\nbye,Olw,en,,Bye\na,Owl,en,,[\{letter}]"
  ) fails Invalid {
    problems: [
      `row 3: the line "hi" is already in row 2`,
      "row 4: nobody is cast as Olw in en",
      `row 5: in "[A]": a pronunciation is marked as [spelling|pronunciation], as in [a|sound]`,
    ],
  }
}

// A repeated slot adds no lines, and lines that share a clip each count.
table Sample    | text: Str                        | lines: Int {
  plain         | "Hi"                             | 1
  one_slot      | `{letter}`                       | 2
  repeated_slot | `{letter} {letter.sound}`        | 2
  three_slots   | `{letter} {letter#2} {letter#3}` | 8
}

type SmallLimit = Size where it <= 20

test "just the rows that would pass the limit are refused, and they aren't counted" (
  samples: List<Sample>,
  limit: SmallLimit,
) {
  var rows = "", total = 0, problems = List<Text>()
  for at, sample in samples {
    rows.add("{at},Owl,en,,{sample.text}\n")
    if total + sample.lines <= limit {
      total += sample.lines
    } else {
      problems.push("row {at + 2}: this row would expand the script to more than {limit} lines")
    }
  }

  if problems.is_empty() {
    expect read_rows(rows, limit).size == total
  } else {
    expect read_rows(rows, limit) fails Invalid { problems }
  }
}

test "a row is refused at once, however many slots it has" {
  slots = List.filled_by(each(20, 62, 63, 64, 65, 1000), at => "\{letter#{at}}").join(" ")
  expect read_rows("a,Owl,en,,{slots}\nb,Owl,en,,Hi\nc,Owl,en,,") fails Invalid {
    problems: [
      "row 2: this row would expand the script to more than 1,000,000 lines",
      "row 4: the text is blank",
    ],
  }
}

test "the limit covers every language, and a row whose filling has a mistake" {
  expect read_rows("a,Owl,en,,[\{letter}]\nb,Owl,es,,Hola", 2) fails Invalid {
    problems: [
      `row 2: in "[A]": a pronunciation is marked as [spelling|pronunciation], as in [a|sound]`,
      "row 3: this row would expand the script to more than 2 lines",
    ],
  }
}

table Token  | text: Str {
  open_slot  | `{`
  close_slot | `}`
  open_mark  | "["
  close_mark | "]"
  bar        | "|"
  letter     | "letter"
  column     | ".sound"
  agreement  | " by "
  tag        | "#"
  accent     | "É"
  quote      | `"`
}

test "a garbled line is refused or expanded, and never dropped" (tokens: List<Token>) {
  cues = read_rows("a,Owl,en,," + tokens.map(token => token.text).join("")) catch invalid {
    expect invalid.problems.size == 1
    return
  }

  expect not cues.is_empty()
}

test "the app's ids keep their apostrophes" {
  lists = WordLists.read(headers.word_lists + "era,en,'80s,eighties")
  cast = Cast.read(headers.cast + "Owl,en,Ann")
  cues = read(headers.script + "'90s-quiz,Owl,en,,\{era}", lists, cast)
  expect cues.map(cue => "{cue.line} {cue.items}") == ["'90s-quiz era='80s"]
}

test "case counts in the app's ids" {
  expect read_rows("a,Owl,en,,Hi\nA,Owl,en,,Ho").map(cue => cue.line) == ["a", "A"]
}
