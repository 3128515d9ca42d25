// Tests of the options and of what the sheets say, which run the real main on a simulated machine.
// Each other topic has a file in src/end_to_end.
import server/scenarios { CommandResult, read_file, run_command, write_file }
import ./test_helpers/headers
import ./test_helpers/runs { command, refusal, saved_rows, with_tool }

// Only this file can name main.
pub fn with_program(scene: fn()) { scenarios.run(main, autostart: false, scene) }

test "a sheet that's wrong or missing leaves the old plan" with scenarios {
  with_tool(() => {
    expect run_command(command).exit_code == 0
    old_map = read_file("plan/audio-map.csv")
    write_file("takes", headers.log + "1.wav,,Owl,en,,Hello")
    expect run_command(command) == refusal(1, "takes: row 2: the status is blank")
    expect run_command(command + " --lists x") == refusal(2, "x: no such file or folder")
    expect read_file("plan/audio-map.csv") == old_map
  })
}

test "the first sheet that has mistakes stops the run, and all of them are listed" with scenarios {
  with_tool(() => {
    write_file("script", headers.script + "hi,Owl,en,,\n,Owl,en,,Bye")
    write_file("takes", headers.log + "1.wav,,Owl,en,,Hello")
    expect run_command(command) == refusal(
      1,
      "script: row 2: the text is blank\nstill-to-record: script: row 3: the line is blank",
    )
    expect read_file("plan/audio-map.csv") is none
  })
}

test "an apostrophe that opens a text is part of it" with scenarios {
  with_tool(() => {
    write_file("lists", headers.word_lists + "era,en,90,'90s music")
    write_file("script", headers.script + "play,Owl,en,,Play \{era}\none,Owl,en,,'1' is one")
    write_file("takes", headers.log + "1.wav,approved,Owl,en,,Play '90s music")
    expect run_command(command + " --lists lists") == CommandResult {
      stdout: "2 clips needed: 1 reused, 1 to record\n  Ann: 1\n0 takes unused\n",
    }

    expect saved_rows("record-ann.csv")[0][5].ends_with("'1' is one")
  })
}

test "a template's slots agree in number and gender, and a tagged slot is chosen apart"
    with scenarios {
  with_tool(() => {
    write_file("cast", headers.cast + "Owl,es,Inés")
    write_file(
      "lists",
      """
        list,language,item,text,plural,m,f,form,gender
        number,es,1,uno,,un,una,text,
        number,es,2,dos,,dos,dos,plural,
        animal,es,cat,gato,gatos,,,,m
        animal,es,cow,vaca,vacas,,,,f
        """,
    )
    write_file(
      "script",
      headers.script + """
        count,Owl,es,,Veo \{number by animal.gender} \{animal by number.form}.
        pair,Owl,es,,\{number} y \{number#2}
        """,
    )
    write_file(
      "takes",
      headers.log + """
        1.wav,approved,Owl,es,,Veo una vaca
        2.wav,approved,Owl,es,,Veo un vaca
        3.wav,approved,Owl,es,,¡Veo dos gatos!
        4.wav,unreviewed,Owl,es,,Dos y uno.
        """,
    )
    expect run_command(command + " --lists lists") == CommandResult {
      stdout: "8 clips needed: 3 reused, 5 to record\n  Inés: 5\n1 take unused\n",
    }

    expect saved_rows("audio-map.csv").map(row => row[2]) == ["3.wav", "1.wav", "4.wav"]
  })
}

test "a slip in an item's list or language drops its clips, as README.md warns" with scenarios {
  with_tool(() => {
    write_file("lists", headers.word_lists + "pet,en,cat,cat\npets,en,dog,dog\npet,en-US,pig,pig")
    write_file("script", headers.script + `see,Owl,en,,I see a {pet}`)
    expect run_command(command + " --lists lists")
      == CommandResult { stdout: "1 clip needed: 0 reused, 1 to record\n  Ann: 1\n1 take unused\n" }
  })
}

test "each sheet may have its own separator, order of columns and case" with scenarios {
  with_tool(() => {
    write_file("cast", "Actor|Language|Character\nAnn|en|Owl\n")
    write_file(
      "script",
      "\u{feff}Text;Line;Character;Language;Delivery;Notes\r\n"
        + "Well done, Sam!;warm;Owl;en;warm;smile\r\n"
        + "Well done, Sam!;plain;Owl;en;;\r\n"
        + ";;;;;\r\n"
        + "Ready?;ask;Owl;en;;\r\n",
    )
    write_file(
      "takes",
      "status\tfile\tcharacter\tlanguage\tdelivery\ttext\n"
        + "Approved\t1.wav\tOWL\tEN\tWarm\twell done Sam\n"
        + "approved\t2.wav\tOwl\ten\t\tReady!\n",
    )
    expect run_command(command) == CommandResult {
      stdout: "3 clips needed: 1 reused, 2 to record\n  Ann: 2\n1 take unused\n",
    }

    expect saved_rows("audio-map.csv").map(row => row[0]) == ["warm"]
  })
}

test "a marked letter fits only a take with its mark, and Turkish tells I from i" with scenarios {
  with_tool(() => {
    write_file("cast", headers.cast + "Owl,en,Ann\nOwl,tr,Bo")
    write_file(
      "script",
      headers.script + """
        name,Owl,en,,[A|name]
        sound,Owl,en,,[a|sound]
        i,Owl,en,,[I|name]
        i,Owl,tr,,[I|name]
        """,
    )
    write_file(
      "takes",
      headers.log + """
        1.wav,approved,Owl,en,,[a|name]
        2.wav,approved,Owl,en,,a
        3.wav,rejected,Owl,en,,[a|sound]
        4.wav,approved,Owl,en,,[i|name]
        5.wav,approved,Owl,tr,,[i|name]
        """,
    )
    expect run_command(command) == CommandResult {
      stdout: "4 clips needed: 2 reused, 2 to record\n  Ann: 1\n  Bo: 1\n3 takes unused\n",
    }

    expect saved_rows("audio-map.csv").map(row => row[2]) == ["1.wav", "4.wav"]
  })
}

test "a script that's too large is refused by its row, and leaves the old plan" with scenarios {
  (rows, row) = each(
    (`sum,Owl,en,,{n} plus {n#2} plus {n#3} is {n#4}`, 2),
    ("hi,Owl,en,,Hello!\n" + `sum,Owl,en,,{n} plus {n#2} is {n#3}`, 3),
  )
  with_tool(() => {
    expect run_command(command).exit_code == 0
    old_map = read_file("plan/audio-map.csv")
    numbers = List.filled_by(100, at => "n,en,{at + 1},{at + 1}\n").join("")
    write_file("lists", headers.word_lists + numbers)
    write_file("script", headers.script + rows)
    expect run_command(command + " --lists lists") == refusal(
      1,
      "script: row {row}: this row would expand the script to more than 1,000,000 lines",
    )
    expect read_file("plan/audio-map.csv") == old_map
  })
}

test "a wrong option is refused" with scenarios {
  with_tool(() => {
    expect run_command("--script script --out plan").exit_code == 2
  })
}

test "an actor's name can't control the terminal" with scenarios {
  with_tool(() => {
    write_file("cast", headers.cast + "Owl,en,Ann\u{1b}[2J")
    finished = run_command(command)
    expect finished.stdout.contains("Ann") and not finished.stdout.contains("\u{1b}")
  })
}
