import ./audio_folder { Kind }
import ./take_log
import ./test_helpers/headers

fn log_of(file: Str) -> List<Take> { take_log.read(headers.log + "{file},approved,Owl,en,,Hello") }

fn folder_of(entries: [(Str, Kind)]) -> List<Entry> {
  entries.map(((path, kind)) => Entry { path, kind })
}

fn is_missing(file: Str, entries: [(Str, Kind)]) -> Bool {
  mark_missing(log_of(file), folder_of(entries))[0].is_missing
}

test "a logged file is there under any spelling of its path" {
  file = each("día/a.wav", `DÍA\A.WAV`, "./x/../di\u{301}a//a.wav")
  expect not is_missing(file, [("día/a.wav", :playable)])
  expect is_missing(file, [("día/a.wav", each(Kind.unplayable, :folder))])
  expect is_missing(file, [(each("a.wav", "dia/a.wav", " día/a.wav", "día/a.wav "), :playable)])
}

test "an empty file isn't played for its twin in another case" {
  twins: List<(Str, Kind)> = [("A.wav", :playable), ("a.wav", :unplayable)]
  entries = each(twins, twins.reversed())
  expect not is_missing("A.wav", entries)
  expect is_missing(each("a.wav", "./a.wav", "A.WAV"), entries)
}

test "a take that's spelled as neither twin isn't missing, but neither twin is known to hold it" {
  twins: List<(Str, Kind)> = [("A.wav", :playable), ("a.wav", :playable)]
  expect not is_missing("./a.wav", twins)
  expect takes_held(log_of("./a.wav"), folder_of(twins)) == [none, none]
  expect takes_held(log_of("a.wav"), folder_of(twins)) == [none, some(0)]
}
