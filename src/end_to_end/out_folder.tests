// Tests of --out: what a run replaces, what it refuses to, and that it saves all or nothing.
import csv
import server/scenarios {
  CommandResult, check_all_or_nothing, check_concurrent, read_file, run_command, write_file,
}
import ../test_helpers/codes
import ../test_helpers/headers
import ../test_helpers/runs {
  command, deliver, refusal, saved_report, saved_rows, with_audio, with_tool,
}

const after_recasting = "--script rewrite --takes takes --cast recast --out plan"

// Leaves a plan in which Ann has nothing to record, so that a run may remove her list.
fn finish_anns_list() {
  write_file("all-takes", headers.log + "1.wav,approved,Owl,en,,Hello\n2.wav,approved,Owl,en,,Bye")
  expect run_command("--script script --takes all-takes --cast cast --out plan").exit_code == 0
}

fn in_the_way(name: Str) -> CommandResult {
  refusal(2, "won't replace plan: \"{name}\" isn't a report or has been edited, so move it first")
}

fn nobodys_list(name: Str) -> CommandResult {
  refusal(
    2,
    "won't replace plan: \"{name}\" isn't the list of anyone in the cast, so move or delete it first",
  )
}

test "a new plan replaces all of the old one" with scenarios {
  with_tool(() => {
    expect run_command(command) == CommandResult {
      stdout: "2 clips needed: 1 reused, 1 to record\n  Ann: 1\n0 takes unused\n",
    }

    expect read_file("plan/record-ann.csv") is some(list) and list.ends_with(",Bye!,bye\n")

    finish_anns_list()
    expect run_command(after_recasting).exit_code == 0
    expect read_file("plan/record-ann.csv") is none
    expect read_file("plan/record-bo.csv") is not none
  })
}

test "a folder with other files in it isn't replaced" with scenarios {
  name = each(
    "1.wav",
    "audio-map.csv",
    "unused-takes.csv",
    "new-takes.csv",
    "unknown-files.csv",
    "record-deals.csv",
    "audio/1.wav",
    ".git/config",
    ".DS_Store/1.wav",
    "audio-map.csv/1.wav",
  )
  with_tool(() => {
    write_file("plan/{name}", "mine")
    expect run_command(command)
      == if name == "record-deals.csv" { nobodys_list(name) } else { in_the_way(name.cut('/').0) }
    expect read_file("plan/{name}") == "mine"
  })
}

test "a copy of a report under another name isn't replaced" with scenarios {
  name = each("record-ann copy.csv", "record-Ann2.csv", "record-ann.csv.bak", "ann.csv")
  is_named_like_a_list = name is "record-ann copy.csv" | "record-Ann2.csv"
  with_tool(() => {
    expect run_command(command).exit_code == 0
    list = saved_report("record-ann.csv")
    write_file("plan/{name}", list)
    expect run_command(command)
      == if is_named_like_a_list { nobodys_list(name) } else { in_the_way(name) }
    expect read_file("plan/{name}") == list
  })
}

test "a copy of a list stops the run, even if an actor could have its name" with scenarios {
  with_tool(() => {
    list = headers.list + ",,Owl,en,,Good morning!,hi\n"
    write_file("plan/record-ann-old.csv", list)
    expect run_command(command) == nobodys_list("record-ann-old.csv")
    expect read_file("plan/record-ann-old.csv") == list
    expect read_file("plan/audio-map.csv") is none
  })
}

test "the list of an actor who has left is removed only if it has no rows" with scenarios {
  with_tool(() => {
    write_file("takes", headers.log)
    write_file("plan/record-ann.csv", headers.list + ",,Owl,en,,Good morning!,hi\n")
    write_file("plan/record-cy.csv", headers.list)
    expect run_command(command) == CommandResult {
      stdout: "2 clips needed: 0 reused, 2 to record\n  Ann: 2\n0 takes unused\n",
    }

    expect read_file("plan/record-cy.csv") is none
    expect run_command(after_recasting) == nobodys_list("record-ann.csv")
    expect saved_rows("record-ann.csv").map(row => row[6]) == ["hi", "bye"]
    expect read_file("plan/record-bo.csv") is none
  })
}

// One of these names starts with another.
table Actor | written: Str | list: Str {
  ann       | "Ann"        | "record-ann.csv"
  ann_old   | "Ann Old"    | "record-ann-old.csv"
  ines      | "INÉS"       | "record-inés.csv"
}

table OldList | body: Str                          | has_rows: Bool {
  header_only | ""                                 | false
  blank_line  | "\n"                               | false
  blank_cells | ",,,,,,\n"                         | true
  unended_row | ",,Owl,en,,Hi,a"                   | true
  two_rows    | ",,Owl,en,,Hi,a\n,,Owl,en,,Ho,b\n" | true
}

fn saved_lists() -> List<Text?> { Actor.all.map(actor => read_file("plan/{actor.list}")) }

test "a list that has rows only ever gives way to the same actor's new one" (
  old_lists: Map<Actor, OldList>,
  owl: Actor,
  fox: Actor,
) with scenarios {
  with_tool(() => {
    write_file("cast", headers.cast + "Owl,en,{owl.written}\nFox,en,{fox.written}")
    for actor, list in old_lists { write_file("plan/{actor.list}", headers.list + list.body) }
    before = saved_lists()
    at_risk = old_lists.keys().filter(actor => {
      actor != owl and actor != fox and old_lists.get(actor)?.has_rows == true
    })

    finished = run_command(command)
    if at_risk.is_empty() {
      expect finished.exit_code == 0
      expect saved_lists() == Actor.all.map(actor => {
        if actor == owl {
          some(headers.list + ",,Owl,en,,Bye!,bye\n")
        } else if actor == fox {
          some(headers.list + "")
        } else {
          none
        }
      })
    } else {
      expect at_risk.any(actor => finished == nobodys_list(actor.list))
      expect saved_lists() == before
      expect read_file("plan/audio-map.csv") is none
    }
  })
}

test "the file that a Mac leaves in the folder is dropped" with scenarios {
  with_tool(() => {
    write_file("plan/.DS_Store", "icons")
    expect run_command(command).exit_code == 0
    expect read_file("plan/.DS_Store") is none
  })
}

test "an --out that's a file isn't replaced" with scenarios {
  with_tool(() => {
    write_file("plan", "mine")
    expect run_command(command).exit_code == 2
    expect read_file("plan") == "mine"
  })
}

test "a recording list in which takes were logged isn't replaced" with scenarios {
  (file, status) = each(("2.wav", ""), ("", "approved"), ("2.wav", "rejected"))
  row = each(2, 3)
  with_tool(() => {
    write_file("takes", headers.log)
    expect run_command(command).exit_code == 0
    list = saved_report("record-ann.csv")
    changes: List<csv.Change> = [:set(row, 0, file), :set(row, 1, status)]
    filled_in = csv.with_changes(list, csv.Writer.for_programs(','), changes)
    write_file("plan/record-ann.csv", filled_in)
    expect run_command(command) == in_the_way("record-ann.csv")
    expect run_command(after_recasting) == nobodys_list("record-ann.csv")
    expect read_file("plan/record-ann.csv") == filled_in
  })
}

test "new takes in which a status was changed aren't replaced" with scenarios {
  status = each("approved", "rejected", "")
  row = each(2, 3)
  with_tool(() => {
    deliver(["ann-{codes.hello}-1.wav", "ann-{codes.hello}-2.wav"])
    expect run_command(with_audio).exit_code == 0
    found = saved_report("new-takes.csv")
    reviewed = csv.with_changes(found, csv.Writer.for_programs(','), [:set(row, 1, status)])
    write_file("plan/new-takes.csv", reviewed)
    expect run_command(with_audio) == in_the_way("new-takes.csv")
    expect run_command(command) == in_the_way("new-takes.csv")
    expect read_file("plan/new-takes.csv") == reviewed
  })
}

test "new takes with a changed status aren't replaced, even before any other report is there"
    with scenarios {
  with_tool(() => {
    file = "ann-{codes.hello}-1.wav"
    deliver([file])
    write_file("plan/new-takes.csv", headers.list + "{file},rejected,Owl,en,,Hello!,hi\n")
    expect run_command(with_audio) == in_the_way("new-takes.csv")
  })
}

test "lists with and without names are protected by the same rules" with scenarios {
  (first, second) = (each(command, with_audio), each(command, with_audio))
  with_tool(() => {
    deliver(["1.wav"])
    write_file("plan/record-cy.csv", each(headers.list, headers.named_list))
    expect run_command(first).exit_code == 0
    expect read_file("plan/record-cy.csv") is none
    expect run_command(second.replace("cast cast", "cast recast")) == nobodys_list("record-ann.csv")

    list = saved_report("record-ann.csv")
    write_file("plan/record-ann.csv", list.replace("\n,,", "\n2.wav,,"))
    expect run_command(second) == in_the_way("record-ann.csv")

    write_file("plan/record-ann.csv", list)
    expect run_command(second).exit_code == 0
  })
}

test "an input is never replaced" with scenarios {
  inputs = each(
    "--script plan/audio-map.csv --takes takes --cast cast",
    "--script script --takes plan/audio-map.csv --cast cast",
    "--script script --takes takes --cast plan/audio-map.csv",
    "--script script --takes takes --cast cast --lists plan/audio-map.csv",
  )

  with_tool(() => {
    expect run_command(command).exit_code == 0
    expect run_command("{inputs} --out plan")
      == refusal(2, "plan/audio-map.csv is an input, so it can't be in --out")
  })
}

test "whatever fails, the plan is the old one or the new one" with scenarios {
  with_tool(() => {
    finish_anns_list()
    check_all_or_nothing(after_recasting)
  })
}

test "whatever fails with --audio, the plan is the old one or the new one" with scenarios {
  with_tool(() => {
    deliver(["1.wav", "day 2/ann-{codes.hello}-1.wav"])
    expect run_command(command).exit_code == 0
    check_all_or_nothing(with_audio)
  })
}

test "two runs at once act as if one ran after the other" with scenarios {
  other = each("--script rewrite --takes takes --cast cast --out plan", after_recasting)
  with_tool(() => {
    finish_anns_list()
    check_concurrent(command, other, busy: ["busy"])
  })
}

test "runs with and without --audio at once act as if one ran after the other" with scenarios {
  with_tool(() => {
    deliver(["1.wav", "day 2/ann-{codes.hello}-1.wav"])
    check_concurrent(command, with_audio, busy: ["busy"])
  })
}
