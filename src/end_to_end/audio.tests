// Tests of --audio: reading the folder, and the takes that are missing from it or found in it.
import file_details
import server/scenarios { CommandResult, main_host, read_file, run_command, write_file }
import ../test_helpers/codes
import ../test_helpers/headers
import ../test_helpers/runs {
  command, deliver, hello_and_goodbye, refusal, saved_report, saved_rows, with_audio, with_tool,
}

fn forbid(folder: Path) {
  main_host().run_function(() => file_details.chmod(folder, 0))
}

test "a take whose file is absent or empty gives way to the next best" with scenarios {
  with_tool(() => {
    write_file(
      "script",
      headers.script
        + "hi,Owl,en,,Hello!\nbye,Owl,en,,Goodbye!\ngo,Owl,en,,Off we go!\nyes,Owl,en,,Yes!",
    )
    write_file(
      "takes",
      headers.log + """
        1.wav,unreviewed,Owl,en,,Hello!
        2.wav,approved,Owl,en,,Hello!
        3.wav,approved,Owl,en,,Goodbye!
        4.wav,rejected,Owl,en,,Off we go!
        5.wav,approved,Owl,en,,Good night!
        Day1\\Yes.mp3,approved,Owl,en,,Yes!
        """,
    )
    deliver(["1.wav", "day1/yes.mp3", "room-tone.wav", "invoice.txt"])
    write_file("audio/3.wav", "")
    expect run_command(with_audio) == CommandResult {
      stdout: "4 clips needed: 2 reused, 2 to record\n  Ann: 2\n4 takes unused\nAudio: 0 found, 2 missing, 1 unknown\n",
    }

    expect saved_rows("audio-map.csv").map(row => row[2]) == ["1.wav", `Day1\Yes.mp3`]
    expect saved_rows("unused-takes.csv").map(row => "{row[0]}: {row[1]}") == [
      "2.wav: file is missing",
      "3.wav: file is missing",
      "4.wav: rejected",
      "5.wav: no line needs it",
    ]
    expect read_file("plan/unknown-files.csv") == "file\nroom-tone.wav\n"
  })
}

test "a logged path that leads out of the audio folder is refused by its row" with scenarios {
  with_tool(() => {
    write_file(
      "takes",
      headers.log + "1.wav,approved,Owl,en,,Hello!\nday1/../../2.wav,approved,Owl,en,,Hello!",
    )
    deliver(["1.wav"])
    write_file("2.wav", "RIFF")
    expect run_command(with_audio) == refusal(
      1,
      `takes: row 3: the path "day1/../../2.wav" has to start from --audio and stay inside it`,
    )
    expect read_file("plan/audio-map.csv") is none
  })
}

test "an audio folder that can't be read is named, and nothing is written" with scenarios {
  with_tool(() => {
    expect run_command(with_audio) == refusal(2, "audio: no such file or folder")
    expect run_command(command + " --audio cast") == refusal(2, "cast: it isn't a folder")

    deliver(["1.wav", "day 1/late/2.wav"])
    forbid("audio/day 1/late")
    expect run_command(with_audio) == refusal(2, "audio/day 1/late: access is denied")
    expect read_file("plan/audio-map.csv") is none
  })
}

test "a folder whose name opens with a dot isn't even read" with scenarios {
  with_tool(() => {
    deliver(["1.wav", "day 1/.trash/2.wav"])
    forbid("audio/day 1/.trash")
    expect run_command(with_audio).exit_code == 0
  })
}

test "a found take follows the usual rules, and never overrules the log" with scenarios {
  with_tool(() => {
    write_file("script", hello_and_goodbye)
    write_file(
      "takes",
      headers.log
        + "old.wav,approved,Owl,en,,Hello!\nann-{codes.goodbye}-1.wav,approved,Owl,en,,Bye now!",
    )
    deliver(["old.wav", "ann-{codes.hello}-1.wav", "ann-{codes.goodbye}-1.wav"])
    expect run_command(with_audio) == CommandResult {
      stdout: "2 clips needed: 1 reused, 1 to record\n  Ann: 1\n2 takes unused\nAudio: 1 found, 0 missing, 0 unknown\n",
    }

    expect saved_rows("audio-map.csv").map(row => row[2]) == ["old.wav"]
    expect saved_rows("unused-takes.csv").map(row => "{row[0]}: {row[1]}") == [
      "ann-{codes.goodbye}-1.wav: no line needs it",
      "ann-{codes.hello}-1.wav: another take was chosen",
    ]
  })
}

test "a file is found even in a folder called rejected, as README.md warns" with scenarios {
  with_tool(() => {
    file = "rejected/ann-{codes.hello}-1.wav"
    deliver([file])
    expect run_command(with_audio).exit_code == 0
    expect saved_rows("audio-map.csv").map(row => row[2]) == [file]
  })
}

test "delivered takes keep their words when the script changes" with scenarios {
  with_tool(() => {
    write_file("cast", headers.cast + "Owl,en,Ann\nFox,en,Bo")
    write_file("lists", headers.word_lists + "n,en,1,1\nn,en,2,2")
    write_file("takes", headers.log)
    write_file(
      "script",
      headers.script + """
        done,Owl,en,warm,Well done!
        again,Owl,en,warm,Well done.
        count,Owl,en,,Count to \{n}.
        name,Fox,en,slow,Is it [A|name]?
        sound,Fox,en,slow,Is it [a|sound]?
        """,
    )
    write_file(
      "later",
      headers.script + """
        praise,OWL,en,Warm,"Well, done"
        count,Owl,en,,Count up to \{n}.
        sound,Fox,en,slow,Is it [a|sound]?
        """,
    )
    deliver([
      "ann-{codes.well_done}-1.wav",
      "day 2/ann-{codes.well_done}-2.wav",
      "day 2/mastered/ANN-{codes.count_to_2.upper_ascii()}-1.WAV",
      "bo-{codes.letter_name}-1.wav",
    ])
    expect run_command(with_audio + " --lists lists") == CommandResult {
      stdout: "5 clips needed: 3 reused, 2 to record\n  Ann: 1\n  Bo: 1\n1 take unused\n"
        + "Audio: 4 found, 0 missing, 0 unknown\n",
    }

    expect saved_rows("new-takes.csv").map(row => row.join(",")) == [
      "ann-{codes.well_done}-1.wav,unreviewed,Owl,en,warm,Well done!,done / again",
      "bo-{codes.letter_name}-1.wav,unreviewed,Fox,en,slow,Is it [A|name]?,name",
      "day 2/mastered/ANN-{codes.count_to_2.upper_ascii()}-1.WAV,unreviewed,Owl,en,,Count to 2.,count",
      "day 2/ann-{codes.well_done}-2.wav,unreviewed,Owl,en,warm,Well done!,done / again",
    ]

    expect run_command(with_audio.replace("script script", "script later") + " --lists lists")
      == CommandResult {
        stdout: "4 clips needed: 1 reused, 3 to record\n  Ann: 2\n  Bo: 1\n1 take unused\n"
          + "Audio: 2 found, 0 missing, 2 unknown\n",
      }

    expect saved_rows("audio-map.csv").map(row => row[2]) == ["day 2/ann-{codes.well_done}-2.wav"]
    expect run_command(command + " --lists lists") == CommandResult {
      stdout: "5 clips needed: 0 reused, 5 to record\n  Ann: 3\n  Bo: 2\n0 takes unused\n",
    }

    expect read_file("plan/new-takes.csv") is none and read_file("plan/unknown-files.csv") is none
  })
}

test "new takes can be pasted into the log, whatever their folder is called" with scenarios {
  folder = each("=1+1", "-old", "+", "@", "'90s", " a", "\u{a0}a", "a,-b", "a\"\nb", "C:", `\a`)
  with_tool(() => {
    write_file("takes", headers.log)
    deliver(["{folder}/ann-{codes.hello}-1.wav"])
    expect run_command(with_audio).stdout.ends_with("Audio: 1 found, 0 missing, 0 unknown\n")
    expect saved_rows("new-takes.csv")[0][0].bytes is not ['=' | '+' | '-' | '@', ..]

    write_file("takes", saved_report("new-takes.csv"))
    expect run_command(with_audio) == CommandResult {
      stdout: "2 clips needed: 1 reused, 1 to record\n  Ann: 1\n0 takes unused\n"
        + "Audio: 0 found, 0 missing, 0 unknown\n",
    }
  })
}
