// Tests of --flat: the names in the map, and the namesakes that stop a run.
import server/scenarios { CommandResult, read_file, run_command, write_file }
import ../test_helpers/codes
import ../test_helpers/headers
import ../test_helpers/runs {
  command, deliver, hello_and_goodbye, refusal, saved_rows, with_audio, with_tool,
}

const four_lines = hello_and_goodbye + "\ngo,Owl,en,,Off we go!\nyes,Owl,en,,Yes!"
const three_reused = "4 clips needed: 3 reused, 1 to record\n  Ann: 1\n"

// Reads the saved map as a log, and looks for its files in a folder that has just these.
fn look_up_map(folder: Str, paths: [Str]) -> CommandResult {
  for path in paths { write_file("{folder}/{path}", "RIFF") }
  run_command("--script script --takes plan/audio-map.csv --cast cast --out check --audio {folder}")
}

// The refusal of these pairs, which each have a path in the map and its namesake's.
fn same_names(pairs: [(Str, Str)]) -> CommandResult {
  messages = pairs.map(((played, other)) => {
    "--flat: \"{played}\" and \"{other}\" have the same name, so rename one"
  })

  refusal(1, messages.join("\nstill-to-record: "))
}

fn same_name(played: Str, other: Str) -> CommandResult { same_names([(played, other)]) }

test "a flat map has the names that the app asks for" with scenarios {
  with_tool(() => {
    write_file("script", four_lines)
    write_file(
      "takes",
      headers.log + """
        en/day 1/Hello.wav,approved,Owl,en,,Hello!
        Day2\\Bye.MP3,unreviewed,Owl,en,,Goodbye!
        go.wav,approved,Owl,en,,Off we go!
        en/yes.wav,rejected,Owl,en,,Yes!
        en/spare/hello-again.wav,unreviewed,Owl,en,,Hello!
        """,
    )
    expect run_command(command + " --flat")
      == CommandResult { stdout: three_reused + "2 takes unused\n" }
    expect saved_rows("audio-map.csv").map(row => row[2]) == ["Hello.wav", "Bye.MP3", "go.wav"]
    expect saved_rows("unused-takes.csv").map(row => row[0])
      == ["en/yes.wav", "en/spare/hello-again.wav"]

    expect look_up_map("app", ["Hello.wav", "Bye.MP3", "go.wav"]) == CommandResult {
      stdout: three_reused + "0 takes unused\nAudio: 0 found, 0 missing, 0 unknown\n",
    }

    expect look_up_map("archive", ["en/day 1/Hello.wav", "Day2/Bye.MP3", "go.wav"])
      == CommandResult {
        stdout: "4 clips needed: 1 reused, 3 to record\n  Ann: 3\n2 takes unused\n"
          + "Audio: 0 found, 2 missing, 1 unknown\n",
      }
  })
}

test "with --flat, takes are still looked for and found by their whole paths" with scenarios {
  with_tool(() => {
    write_file("script", four_lines)
    write_file(
      "takes",
      headers.log + """
        ./en/old/../go.v1.wav,unreviewed,Owl,en,,Off we go!
        en/go.v2.wav,approved,Owl,en,,Off we go!
        """,
    )
    deliver([
      "en/go.v1.wav",
      "monday/ann-{codes.hello}-1.wav",
      "tuesday/late/ann-{codes.hello}-2.wav",
      "ann-{codes.goodbye}-1.wav",
      "monday/room-tone.wav",
    ])
    expect run_command(with_audio + " --flat") == CommandResult {
      stdout: three_reused + "2 takes unused\nAudio: 3 found, 1 missing, 1 unknown\n",
    }

    names = ["go.v1.wav", "ann-{codes.hello}-2.wav", "ann-{codes.goodbye}-1.wav"]
    expect look_up_map("app", names) == CommandResult {
      stdout: three_reused + "0 takes unused\nAudio: 0 found, 0 missing, 0 unknown\n",
    }
  })
}

test "two clips are never given one name, and the old plan stays" with scenarios {
  options = each(command, with_audio)
  other = each("b/1.wav", `b\1.WAV`, "1.wav")
  with_tool(() => {
    write_file(
      "takes",
      headers.log + "a/1.wav,approved,Owl,en,,Hello\n{other},approved,Owl,en,,Bye",
    )
    deliver(["a/1.wav", if other == "1.wav" { "1.wav" } else { "b/1.wav" }])
    expect run_command(options).exit_code == 0
    old_map = read_file("plan/audio-map.csv")
    expect run_command(options + " --flat") == same_name("a/1.wav", other)
    expect read_file("plan/audio-map.csv") == old_map
  })
}

test "a rejected take or an empty file can't share a name in the map, until it has gone"
    with scenarios {
  (row, contents) = each(
    ("old/1.wav,rejected,Owl,en,,Hello", "RIFF"),
    ("old/1.wav,approved,Owl,en,,Hello", ""),
    ("", ""),
  )
  with_tool(() => {
    write_file("takes", headers.log + "new/1.wav,approved,Owl,en,,Hello\n{row}")
    deliver(["new/1.wav"])
    expect run_command(with_audio + " --flat").exit_code == 0
    write_file("audio/old/1.wav", contents)
    expect run_command(with_audio + " --flat") == same_name("new/1.wav", "old/1.wav")
  })
}

test "a file that's neither logged nor found can't share a name in the map" with scenarios {
  (played, row, stray) = each(
    ("en/1.mp3", "", "es/1.mp3"),
    ("d2/h.wav", "d1/h.wav,rejected,Owl,en,,Hello!", "rejects/H.wav"),
    ("monday/ann-{codes.hello}-1.wav", "", "backup/ann-{codes.hello}-1.wav"),
  )
  with_tool(() => {
    write_file("takes", headers.log + "{played},approved,Owl,en,,Hello!\n{row}")
    deliver([played, stray])
    expect run_command(with_audio + " --flat") == same_name(played, stray)
    expect read_file("plan/audio-map.csv") is none
  })
}

test "a found take doesn't vouch for a second file that has its key" with scenarios {
  // The log would trim the space and fold the ligature, but only the first name has a code.
  found = " d/{codes.say_4}-1.wav"
  unknown = "d/{codes.say_4.replace("ff", "\u{fb00}")}-1.wav"
  with_tool(() => {
    write_file("script", headers.script + "four,Owl,en,,Say 4")
    deliver([found, unknown])
    expect run_command(with_audio + " --flat") == same_name(found, unknown)
  })
}

test "a namesake is harmless if it's found, in a hidden folder or not in the map" with scenarios {
  with_tool(() => {
    write_file("script", hello_and_goodbye)
    write_file("takes", headers.log + "d2/h.wav,approved,Owl,en,,Hello!")
    deliver([
      "d2/h.wav",
      ".trash/h.wav",
      "d1/tone.wav",
      "d2/tone.wav",
      "backup/ann-{codes.goodbye}-1.wav",
      "monday/ann-{codes.goodbye}-1.wav",
    ])
    expect run_command(with_audio + " --flat") == CommandResult {
      stdout: "2 clips needed: 2 reused, 0 to record\n  Ann: 0\n1 take unused\n"
        + "Audio: 2 found, 0 missing, 2 unknown\n",
    }
  })
}

test "a rejected take can't share its retake's name, even without --audio" with scenarios {
  with_tool(() => {
    write_file(
      "takes",
      headers.log + """
        monday/hello.wav,rejected,Owl,en,,Hello!
        tuesday/Hello.WAV,approved,Owl,en,,Hello!
        """,
    )
    expect run_command(command + " --flat") == same_name("tuesday/Hello.WAV", "monday/hello.wav")
  })
}

test "twins that leave a take playable still stop --flat, unless the log spells them"
    with scenarios {
  with_tool(() => {
    write_file("script", hello_and_goodbye + "\ngo,Owl,en,,Off we go!")
    write_file(
      "takes",
      headers.log + """
        en/a.wav,approved,Owl,en,,Hello!
        ./en/b.wav,approved,Owl,en,,Goodbye!
        ./en/c.wav,approved,Owl,en,,Off we go!
        """,
    )
    deliver(["en/a.wav", "en/b.wav", "en/c.wav", "en/C.wav"])
    for empty in ["en/A.wav", "en/B.wav"] { write_file("audio/{empty}", "") }
    expect run_command(with_audio) == CommandResult {
      stdout: "3 clips needed: 2 reused, 1 to record\n  Ann: 1\n1 take unused\n"
        + "Audio: 0 found, 1 missing, 0 unknown\n",
    }

    expect saved_rows("audio-map.csv").map(row => row[2]) == ["en/a.wav", "./en/c.wav"]
    expect run_command(with_audio + " --flat") == same_names([
      ("en/a.wav", "en/A.wav"),
      ("./en/c.wav", "en/C.wav"),
      ("./en/c.wav", "en/c.wav"),
    ])
  })
}

test "each clash is listed once, first the takes' in the log's order and then the files'"
    with scenarios {
  with_tool(() => {
    write_file(
      "takes",
      headers.log + """
        z/1.wav,rejected,Owl,en,,Hello!
        b/1.wav/.,rejected,Owl,en,,Hello!
        new/1.wav,approved,Owl,en,,Hello!
        Y\\1.wav,approved,Owl,en,,Good night!
        """,
    )
    deliver(["a/1.wav", "b/1.wav", "c/1.wav", "new/1.wav", "y/1.wav", "z/1.wav"])
    namesakes = ["z/1.wav", `Y\1.wav`, "a/1.wav", "b/1.wav/.", "c/1.wav"]
    expect run_command(with_audio + " --flat")
      == same_names(namesakes.map(other => ("new/1.wav", other)))
  })
}
