import ./cast { Cast }
import ./clips { Cue, Wording }
import ./matching { Plan }
import ./old_reports
import ./script
import ./take_log
import ./test_helpers/headers
import ./word_lists { WordLists }

fn plan_of(script_rows: Str, log: Str = headers.log) -> Plan {
  voices = Cast.read(headers.cast + "Owl,en,Ann\nFox,en,Ann\nHen,en,Bo")
  cues = script.read(headers.script + script_rows, WordLists {}, voices)
  matching.plan(cues, take_log.read(log))
}

fn recording_list(plan: Plan, actor: Text) -> Report { render(Tables.of(plan, [actor]))[2] }

// Returns Ann's list, with a take logged in its first row.
fn filled_in(plan: Plan) -> Text {
  changes: List<csv.Change> = [:set(2, 0, "new.wav"), :set(2, 1, "approved")]
  csv.with_changes(recording_list(plan, "Ann").contents, csv.Writer.for_programs(','), changes)
}

test "the reports of a small plan" {
  plan = plan_of(
    "hi,Hen,en,,Hello!\nwin,Owl,en,,Well done!\nbye,Fox,en,sad,Bye\nend,Owl,en,,well done.",
    headers.log + "1.wav,unreviewed,Hen,en,,hello\n2.wav,rejected,Owl,en,,Well done",
  )

  expect render(Tables.of(plan, ["Ann", "Bo"])) == [
    Report {
      name: "audio-map.csv",
      contents: headers.map + "hi,,1.wav,unreviewed,Hen,en,,Hello!\n",
    },
    Report {
      name: "unused-takes.csv",
      contents: headers.unused_takes + "2.wav,rejected,Owl,en,,Well done\n",
    },
    Report {
      name: "record-ann.csv",
      contents: headers.list + ",,Fox,en,sad,Bye,bye\n,,Owl,en,,Well done!,win / end\n",
    },
    Report { name: "record-bo.csv", contents: headers.list },
  ]
  expect summary(Tables.of(plan, ["Ann", "Bo"]))
    == "3 clips needed: 1 reused, 2 to record\n  Ann: 2\n  Bo: 0\n1 take unused"
}

test "a spreadsheet won't run a line as a formula" {
  expect recording_list(plan_of("a,Owl,en,,-ing"), "Ann").contents.contains("'-ing")
}

test "a spreadsheet won't turn a line into a date" {
  expect recording_list(plan_of("a,Owl,en,,3-1"), "Ann").contents.contains("'3-1")
}

test "the reports for programs have their cells unaltered" {
  log = headers.log + "=1.wav,approved,Owl,en,,-ing\n=2.wav,rejected,Owl,en,,-ed"
  expect render(Tables.of(plan_of("@a,Owl,en,,-ing", log), [])).map(report => report.contents) == [
    headers.map + "@a,,=1.wav,approved,Owl,en,,-ing\n",
    headers.unused_takes + "=2.wav,rejected,Owl,en,,-ed\n",
  ]
}

test "a list that's filled in and logged leaves nothing to record" {
  text = each("-ing", "= 4", "1/2", "3-1", "007", "True", "'Tis", `"Say ""hi"", +1"`, "[é|name]")
  row = "a,Owl,en,,{text}"
  expect plan_of(row, filled_in(plan_of(row))).to_record.is_empty()
}

test "the next run knows any actor's list for a report" (actor: Text) {
  list = recording_list(plan_of(""), actor)
  expect old_reports.kind_of(list.name) == :recording_list
  expect old_reports.is_untouched(list.name, list.contents)
}

// The signs that a spreadsheet, or the guard against its formulas, treats specially.
table Sign   | text: Str {
  apostrophe | "'"
  quote      | `"`
  minus      | "-"
  plus       | "+"
  equals     | "="
  at         | "@"
  comma      | ","
  semicolon  | ";"
  space      | " "
  tab        | "\t"
  line_break | "\n"
  zero       | "0"
  digit      | "7"
  word       | "true"
  mark       | "[a|-1]"
}

// A template can put together a text that no sheet's cell would give, so this one isn't read.
test "whatever its text, a clip that's logged from its list isn't listed again" (
  signs: List<Sign>,
) {
  text = signs.map(sign => sign.text).join("")
  wording = Wording { character: "Owl", language: "en", delivery: "", text }
  clip = wording.clip() catch :no_words { return }
  cues = [Cue { line: "a", items: "", actor: "Ann", wording, clip }]
  expect matching.plan(cues, take_log.read(filled_in(matching.plan(cues, [])))).to_record.is_empty()
}

test "an opening apostrophe is kept unless a list would have added it" (signs: List<Sign>) {
  rest = signs.map(sign => sign.text).join("")

  // The test above has the ones that a list adds, also to a text that it guards after a comma.
  listed = csv.rows(for_people([[rest, csv.unescape_formula(rest)]]), ',')[0]
  if listed.any(cell => cell.starts_with("'")) { return }

  plan = plan_of(for_programs([["a", "Owl", "en", "", "'{rest}"]]))
  expect plan.pairings[0].cue.wording.text.starts_with("'")
}
