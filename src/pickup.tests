import ./audio_folder { Kind }

fn log_of(rows: Str) -> List<Take> {
  take_log.read("file,status,character,language,delivery,text\n{rows}")
}

fn is_missing(file: Str, entries: [(Str, Kind)]) -> Bool {
  log = log_of("{file},approved,Owl,en,,Hello")
  Pickup.of(log, entries.map(((path, kind)) => Entry { path, kind })).takes[0].is_missing
}

test "a logged file is there under any spelling of its path" {
  file = each("día/a.wav", `DÍA\A.WAV`, "./x/../di\u{301}a//a.wav")
  expect not is_missing(file, [("día/a.wav", :playable)])
  expect is_missing(file, [("día/a.wav", each(Kind.unplayable, :folder))])
  expect is_missing(file, [(each("a.wav", "dia/a.wav", " día/a.wav", "día/a.wav "), :playable)])
}

test "an empty file isn't played for its twin in another case" {
  twins: List<(Str, Kind)> = [("A.wav", :playable), ("a.wav", :unplayable)]
  entries = each(twins, twins.reversed())
  expect not is_missing("A.wav", entries)
  expect is_missing(each("a.wav", "./a.wav", "A.WAV"), entries)
}
