// Tests of which changes to a text have its line recorded again.
import csv
import server/scenarios { CommandResult, run_command, write_file }
import ../test_helpers/headers
import ../test_helpers/runs { command, saved_rows, sheet, with_tool }

// Runs the command on pairs that each have a language, a line's text and an approved take's. A
// blank text has no row, and an English line may count from 1 to 3 with {n}.
fn run_on(pairs: [(Str, Str, Str)]) -> CommandResult {
  var lines = List<List<Text>>(), log = List<List<Text>>(), voices = Set<List<Text>>()
  for at, (language, line, recorded) in pairs {
    if line != "" { lines.push(["{at}", "Owl", language, "", line]) }
    if recorded != "" {
      log.push(["{at}.wav", "approved", "Owl", language, "", recorded])
    }

    _ = voices.add(["Owl", language, "Ann"])
  }

  write_file("script", sheet(headers.script, lines))
  write_file("takes", sheet(headers.log, log))
  write_file("cast", sheet(headers.cast, voices.keys()))
  write_file("lists", headers.word_lists + "n,en,1,1\nn,en,2,2\nn,en,3,3")
  run_command(command + " --lists lists")
}

fn listed_texts() -> List<Text> {
  saved_rows("record-ann.csv").map(row => csv.unescape_formula(row[5]))
}

// Returns the lines of these pairs that are still to record.
fn listed_of(pairs: [(Str, Str, Str)]) -> List<Text> {
  expect run_on(pairs).exit_code == 0
  listed_texts()
}

test "inches and ranges aren't given the takes of bare numbers" with scenarios {
  with_tool(() => {
    finished = run_on([
      ("en", "Count 1—5", "Count 1, 5"),
      ("en", `6"`, ""),
      ("en", "6", "6"),
      ("en", "Ready—3 hops!", "Ready, 3 hops."),
      ("en", "7”", `7"`),
    ])
    expect finished == CommandResult {
      stdout: "5 clips needed: 3 reused, 2 to record\n  Ann: 2\n1 take unused\n",
    }

    expect listed_texts() == ["Count 1—5", `6"`]
  })
}

test "a counting lesson is reused when its full stop becomes an exclamation mark" with scenarios {
  with_tool(() => {
    finished = run_on([
      ("en", `Count to {n}!`, "Count to 1."),
      ("en", "", "Count to 2."),
      ("en", "", "Count to 3."),
      ("es-MX", "Cuenta hasta 3. ¡Bien!", "Cuenta hasta 3, bien."),
    ])
    expect finished == CommandResult {
      stdout: "4 clips needed: 4 reused, 0 to record\n  Ann: 0\n0 takes unused\n",
    }
  })
}

test "a decimal point counts, and so does the full stop of a German ordinal" with scenarios {
  with_tool(() => {
    finished = run_on([
      ("en", "Say .5", "Say 5"),
      ("en", "Say 3.5", "Say 3. 5"),
      ("en", "Count to 4.", ""),
      ("en", "Count to 4!", ""),
      ("de", "Die 3!", "Die 3."),
    ])
    expect finished == CommandResult {
      stdout: "4 clips needed: 0 reused, 4 to record\n  Ann: 4\n3 takes unused\n",
    }

    expect listed_texts() == ["Die 3!", "Say .5", "Say 3.5", "Count to 4."]
  })
}

test "dots beside a digit are an ellipsis, and not an ordinal or a decimal point" with scenarios {
  with_tool(() => {
    listed = listed_of([
      ("de", "1... 2... 3...", "1. 2. 3."),
      ("de", "Zähle bis 3..", "Zähle bis 3…"),
      ("en", "The answer is...5!", "The answer is .5"),
      ("en", "3...2...1...Go!", "3... 2... 1... Go!"),
      ("en", "And....4!", "And 4!"),
    ])
    expect listed == ["1... 2... 3...", "The answer is...5!"]
  })
}

test "a full-width comma between digits matches only itself" with scenarios {
  with_tool(() => {
    listed = listed_of([
      ("ja", "１００，２００", "１００、２００"),
      ("ja", "1，200", "1,200"),
      ("ja", "３，０００！", "３，０００"),
    ])
    expect listed == ["１００，２００", "1，200"]
  })
}

test "punctuation alone doesn't have a line recorded again" with scenarios {
  with_tool(() => {
    listed = listed_of([
      ("hi", "शाबाश।", "शाबाश!"),
      ("ar", "مرحبا، صديقي", "مرحبا صديقي"),
      ("ar", "1،5", "1، 5"),
      ("en", "Say 'Hello!'", "Say 'Hello'."),
      ("en", "(Well done!)", "(Well done)"),
      ("en", "Well,'tis late", "Well 'tis late"),
    ])
    expect listed == ["1،5"]
  })
}

test "the space before a French exclamation mark counts only inside a bracket" with scenarios {
  with_tool(() => {
    listed = listed_of([
      ("fr", "(Bravo !)", "(Bravo)"),
      ("fr", "Super !", "Super"),
      ("en", "Say 'Hello!'; then wave", "Say 'Hello'; then wave"),
    ])
    expect listed == ["(Bravo !)"]
  })
}

test "README.md's limits on comparing texts hold" with scenarios {
  with_tool(() => {
    listed = listed_of([
      ("en", "2+2", "2 + 2"),
      ("en", "'Hello'", "'hello'"),
      ("en", `2½"`, "2½"),
      ("en", "1 1/2", "1, 1/2"),
      ("en", "—5", "5"),
      ("en", "[—5|minus five]", "5"),
      ("yo", "Ọ̀rẹ́", "ọ̀rẹ́"),
      ("fr", "(Bravo !)", "(Bravo)"),
    ])
    expect listed == ["2+2", "'Hello'", "[—5|minus five]", "(Bravo !)", "Ọ̀rẹ́"]
  })
}
