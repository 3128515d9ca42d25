// Tests of the code and number in a name: what a list offers, and which files are one take.
import server/scenarios { CommandResult, read_file, run_command, write_file }
import ../test_helpers/codes
import ../test_helpers/headers
import ../test_helpers/runs {
  command, deliver, hello_and_goodbye, refusal, saved_rows, with_audio, with_tool,
}

test "two clips that have the same code are never given one file" with scenarios {
  // It takes some billions of tries to find such a pair.
  (first, second) = ("Say 7fc71a710009245f", "Say 79949893d927949c")
  shared_code = "adaba3a23ada270b"
  with_tool(() => {
    write_file("script", headers.script + "a,Owl,en,,{first}\nb,Owl,en,,{second}")
    deliver(["ann-{shared_code}-1.wav"])
    expect run_command(with_audio)
      == refusal(1, "script: \"{first}\" and \"{second}\" have the same code, so reword one")
    expect run_command(command).exit_code == 0
  })
}

test "an ellipsis of dots is left out of a clip's code" with scenarios {
  with_tool(() => {
    write_file("script", headers.script + "hi,Owl,en,,Hello...\ngo,Owl,en,,3...2...1...Go!")
    write_file("takes", headers.log)
    deliver([
      "ann-{codes.hello}-1.wav",
      "ann-{codes.misread_countdown}-1.wav",
      "ann-{codes.countdown}-1.wav",
      "ann-{codes.countdown}-2.wav",
    ])
    expect run_command(with_audio) == CommandResult {
      stdout: "2 clips needed: 2 reused, 0 to record\n  Ann: 0\n1 take unused\n"
        + "Audio: 3 found, 0 missing, 1 unknown\n",
    }
  })
}

test "a retake is named after every number that the folder has, even an empty file's"
    with scenarios {
  with_tool(() => {
    write_file("script", headers.script + "hi,Owl,en,,Hello!")
    write_file("takes", headers.log + "ann-{codes.hello}-1.wav,rejected,Owl,en,,Hello!")
    deliver([
      "ann-{codes.hello}-1.wav",
      "resent/ann-{codes.hello}-1.wav",
      "._ann-{codes.hello}-3.wav",
      ".trash/ann-{codes.hello}-4.wav",
    ])
    write_file("audio/ann-{codes.hello}-2.wav", "")
    expect run_command(with_audio) == CommandResult {
      stdout: "1 clip needed: 0 reused, 1 to record\n  Ann: 1\n1 take unused\n"
        + "Audio: 0 found, 0 missing, 2 unknown\n",
    }

    expect read_file("plan/record-ann.csv")
      == headers.named_list + ",,Owl,en,,Hello!,hi,ann-{codes.hello}-3.wav,rejected\n"
    expect saved_rows("unknown-files.csv").map(row => row[0])
      == ["ann-{codes.hello}-2.wav", "resent/ann-{codes.hello}-1.wav"]
  })
}

test "a list says why each clip is on it, and a missing file outranks a rejection" with scenarios {
  (first, second) = each(("approved", "rejected"), ("rejected", "unreviewed"))
  with_tool(() => {
    write_file("script", hello_and_goodbye)
    write_file(
      "takes",
      headers.log + "bo-{codes.hello}-9.wav,{first},Owl,en,,Hello\n1.wav,{second},Owl,en,,Hello",
    )
    deliver(["invoice.txt"])
    expect run_command(with_audio).exit_code == 0
    expect saved_rows("record-ann.csv").map(row => row[7..].join(","))
      == ["ann-{codes.hello}-10.wav,file is missing", "ann-{codes.goodbye}-1.wav,new"]
  })
}

test "a name with any extension uses up its number, in the log or the folder" with scenarios {
  with_tool(() => {
    write_file("script", hello_and_goodbye)
    write_file("takes", headers.log + "small/ann-{codes.hello}-1.mp3,rejected,Owl,en,,Hello!")
    deliver([
      "small/ann-{codes.hello}-1.mp3",
      "ann-{codes.hello}-1.wav",
      "ann-{codes.goodbye}-3.ogg",
    ])
    expect run_command(with_audio) == CommandResult {
      stdout: "2 clips needed: 0 reused, 2 to record\n  Ann: 2\n1 take unused\n"
        + "Audio: 0 found, 0 missing, 1 unknown\n",
    }

    expect saved_rows("record-ann.csv").map(row => row[7])
      == ["ann-{codes.hello}-2.wav", "ann-{codes.goodbye}-4.wav"]
  })
}

test "a logged take with any extension speaks for its unlogged .wav" with scenarios {
  with_tool(() => {
    write_file("script", hello_and_goodbye)
    write_file(
      "takes",
      headers.log + """
        ann-{codes.hello}-1.M4A,approved,Owl,en,,Hello!
        ann-{codes.goodbye}-1.flac,rejected,Owl,en,,Goodbye!
        """,
    )
    deliver([
      "ann-{codes.hello}-1.M4A",
      "ann-{codes.hello}-1.wav",
      "ann-{codes.goodbye}-1.wav",
      "ann-{codes.goodbye}-2.wav",
    ])
    expect run_command(with_audio) == CommandResult {
      stdout: "2 clips needed: 2 reused, 0 to record\n  Ann: 0\n1 take unused\n"
        + "Audio: 1 found, 0 missing, 2 unknown\n",
    }

    expect saved_rows("audio-map.csv").map(row => row[2])
      == ["ann-{codes.hello}-1.M4A", "ann-{codes.goodbye}-2.wav"]
  })
}

test "two rows of the log are two takes, even with one code and number" with scenarios {
  (wav, mp3) = ("ann-{codes.hello}-1.wav", "ann-{codes.hello}-1.mp3")
  with_tool(() => {
    write_file("takes", headers.log + "{wav},approved,Owl,en,,Hello\n{mp3},rejected,Owl,en,,Hello")
    deliver([wav, mp3])
    expect run_command(with_audio).exit_code == 0
    expect saved_rows("audio-map.csv").map(row => row[2]) == [wav]
    expect saved_rows("unused-takes.csv").map(row => row[0]) == [mp3]
  })
}

test "a rejected take's unreviewed copy is rejected too, and a retake is listed" with scenarios {
  (backup, monday) = ("backup/ann-{codes.hello}-1.wav", "monday/ann-{codes.hello}-1.wav")
  with_tool(() => {
    write_file("script", headers.script + "hi,Owl,en,,Hello!")
    write_file(
      "takes",
      headers.log + "{backup},unreviewed,Owl,en,,Hello!\n{monday},rejected,Owl,en,,Hello!",
    )
    deliver([backup, monday])
    expect run_command(with_audio) == CommandResult {
      stdout: "1 clip needed: 0 reused, 1 to record\n  Ann: 1\n2 takes unused\n"
        + "Audio: 0 found, 0 missing, 0 unknown\n",
    }

    expect saved_rows("unused-takes.csv").map(row => row[1]) == ["rejected", "rejected"]
    expect saved_rows("record-ann.csv").map(row => row[7..].join(","))
      == ["ann-{codes.hello}-2.wav,rejected"]
  })
}

test "without --audio, a rejection covers an unreviewed copy, but no approved one or retake"
    with scenarios {
  with_tool(() => {
    write_file("script", hello_and_goodbye + "\ngo,Owl,en,,Off we go!")
    write_file(
      "takes",
      headers.log + """
        ann-{codes.hello}-1.mp3,rejected,Owl,en,,Hello!
        ANN-{codes.hello.upper_ascii()}-01.WAV,unreviewed,Owl,en,,Hello!
        raw/ann-{codes.goodbye}-1.wav,rejected,Owl,en,,Goodbye!
        cleaned/ann-{codes.goodbye}-1.wav,approved,Owl,en,,Goodbye!
        ann-{codes.off_we_go}-1.wav,rejected,Owl,en,,Off we go!
        ann-{codes.off_we_go}-2.wav,unreviewed,Owl,en,,Off we go!
        """,
    )
    expect run_command(command) == CommandResult {
      stdout: "3 clips needed: 2 reused, 1 to record\n  Ann: 1\n4 takes unused\n",
    }

    expect saved_rows("audio-map.csv").map(row => row[2])
      == ["cleaned/ann-{codes.goodbye}-1.wav", "ann-{codes.off_we_go}-2.wav"]
  })
}
