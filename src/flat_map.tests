import ./take_log
import ./test_helpers/headers

// Checks a log of which only the first take is in the map.
fn check(played: Str, other_rows: Str = "", files: [Str] = []) {
  takes = take_log.read(headers.log + "{played},approved,Owl,en,,[a|name]\n{other_rows}")
  check_names([["a", "", played]], takes, files.map(path => Entry { path, kind: :playable }))
}

test "a name in the map can't be that of a rejected take or another clip, however it's spelled" {
  other = each("é.wav", "old/é.wav", `old\É.WAV`, "old/e\u{301}.wav")
  cells = each(
    "rejected,Owl,en,,[a|name]",
    "approved,Owl,en,,[a|sound]",
    "approved,Owl,es,,[a|name]",
    "approved,Fox,en,,[a|name]",
    "unreviewed,Owl,en,slow,[a|name]",
  )
  expect check("en/é.wav", "{other},{cells}") fails UnclearNames { problems: [_] }
}

test "a name may be shared with a spare take, or between takes that aren't in the map" {
  check("en/a.wav", "copy/a.wav,unreviewed,Owl,en,,[A|name]!")
  check("en/a.wav", "en/b.wav,rejected,Owl,en,,Hi\nes/b.wav,approved,Owl,es,,Hola")
  check("en/a.wav", "es/a.mp3,rejected,Owl,en,,Hi\na.wav/b.wav,approved,Owl,es,,Hola")
}

test "a path in the map has to end in a name" {
  path = each("a.wav/", `a.wav\`, "a.wav/.", "a.wav/b/..")
  expect check(path) fails UnclearNames { problems: [_] }
  check("b.wav", "{path},rejected,Owl,en,,Hi")
}

test "a file is a take's however the log spells its path" {
  spare = each("old/a.wav", `.\OLD\A.wav`, "old/a.wav/.")
  files = ["en/a.wav", "old/a.wav"]
  check("./EN/a.wav", "{spare},approved,Owl,en,,[a|name]", files)
  expect check("./EN/a.wav", "{spare},rejected,Owl,en,,[a|name]", files) fails UnclearNames {
    problems: [_],
  }
}

test "one row doesn't vouch for two files that differ in case" {
  twin = each("en/A.wav", "EN/a.wav")
  expect check("en/a.wav", files: [twin, "en/a.wav"]) fails UnclearNames { problems: [_] }
  expect check("./en/a.wav", files: [twin, "en/a.wav"]) fails UnclearNames { problems: [_, _] }
}

test "a folder may have a name that's in the map" {
  takes = take_log.read(headers.log + "a/a,approved,Owl,en,,Hi")
  entries = [Entry { path: "a", kind: :folder }, Entry { path: "a/a", kind: :playable }]
  check_names([["a", "", "a/a"]], takes, entries)
}
