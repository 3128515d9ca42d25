// Looks at what's in the folder of recordings. No file in it is opened.
import io
import system

pub type Kind =
  | playable    // a file that isn't empty
  | unplayable  // an empty file, a link that leads to no file, or a file that the map can't name
  | folder

pub data Entry { path: Text, kind: Kind }

// Returns what's at any depth, sorted by path. Names that open with a dot are passed over.
pub fn list(folder: Path) -> List<Entry> {
  var entries = List<Entry>()
  for entry in io.walk(folder, below => not is_hidden(below)) {
    if not is_hidden(entry.name) {
      entries.push(Entry { path: entry.name, kind: kind_of(entry) })
    }
  }

  entries.sort_by(entry => entry.path[..])
  entries
}

fn is_hidden(path: Str) -> Bool { path.starts_with(".") or path.contains("/.") }

fn kind_of(entry: io.WalkEntry) -> Kind {
  stat = follow(entry) else return :unplayable
  if stat.kind is :folder { return :folder }

  is_name_utf8 = system.raw_name_bytes(entry.name) == entry.name.bytes
  if stat.kind is :file and stat.size > 0 and is_name_utf8 { :playable } else { :unplayable }
}

// Returns none for a link that leads nowhere, out of the folder or round in a loop.
fn follow(entry: io.WalkEntry) -> io.Stat? {
  if entry.stat.kind is not :link { return entry.stat }
  io.stat(entry.path) catch io.Error { reason: :denied | :invalid, .. } { none }
}
