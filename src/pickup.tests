import ./clips { Wording }
import ./take_log
import ./test_helpers/codes { hello }
import ./test_helpers/headers

fn log_of(rows: Str) -> List<Take> { take_log.read(headers.log + rows) }

fn cue_for(text: Str) -> Cue {
  wording = Wording { character: "Owl", language: "en", delivery: "", text }
  Cue { line: "a", items: "", actor: "Ann", wording, clip: wording.clip() }
}

fn pick_up(log_rows: Str, paths: [Text]) -> Pickup {
  entries = paths.sorted().map(path => Entry { path, kind: :playable })
  Pickup.of([cue_for("Hello!"), cue_for("hello")], log_of(log_rows), entries)
}

test "found takes follow the log, by number and then by path" {
  paths: List<Text> = [
    "b/{hello}-2.wav",
    "c/{hello}-02.wav",
    "a/{hello}-10.wav",
    "{hello}-100000000000000000000.wav",
  ]
  picked = pick_up("old.wav,approved,Owl,en,,Hello", paths)
  expect picked.found.map(found => found.file) == paths
  expect picked.found.all(found => found.status is :unreviewed and found.wording.text == "Hello!")
  expect picked.takes[1..] == picked.found
}

test "the log alone speaks for a code and number that it has" {
  file = each(
    "bo-{hello}-1.wav",
    "old\\{hello.upper_ascii()}-001.WAV",
    "{hello}-1.wav/.",
    "{hello}-1.Mp3",
  )
  row = "{file},{each("rejected", "approved")},Owl,en,,{each("Hello", "Bye")}"
  picked = pick_up(row, ["new/ann-{hello}-1.wav", "new/ann-{hello}-2.wav"])
  expect picked.found.map(found => found.file) == ["new/ann-{hello}-2.wav"]
  expect picked.unknown == ["new/ann-{hello}-1.wav"]
}

test "of two files that the log couldn't tell apart, one is found" {
  picked = pick_up("", ["ANN-{hello}-1.wav", "ann-{hello}-1.wav"])
  expect picked.found.map(found => found.file) == ["ANN-{hello}-1.wav"]
  expect picked.unknown == ["ann-{hello}-1.wav"]
}

test "only a .wav file that isn't logged is found or unknown" {
  picked = pick_up("A.wav,rejected,Owl,en,,Hi", ["a.wav", "b.WAV", "c.txt", "{hello}-1.mp3"])
  expect picked.found.is_empty() and picked.unknown == ["b.WAV"]
  expect Pickup.of([], [], [Entry { path: "a.wav", kind: :folder }]).unknown.is_empty()
}
