// Looks at what's in the folder of recordings. No file in it is opened.
import file_details
import io
import system

const max_links = 40  // Linux takes a longer chain for a loop.

pub type Kind =
  | playable    // a file that isn't empty
  | unplayable  // an empty file, a link that leads to no file, or a file that the map can't name
  | folder

pub data Entry { path: Text, kind: Kind }

// Returns what's at any depth, sorted by path. Names that open with a dot are passed over.
pub fn list(folder: Path) -> List<Entry> {
  var entries = List<Entry>()
  for entry in io.walk(folder, below => not is_hidden(below)) {
    if not is_hidden(entry.name) {
      entries.push(Entry { path: entry.name, kind: kind_of(folder, entry) })
    }
  }

  entries.sort_by(entry => entry.path[..])
  entries
}

fn is_hidden(path: Str) -> Bool { path.starts_with(".") or path.contains("/.") }

fn kind_of(folder: Path, entry: io.WalkEntry) -> Kind {
  stat = follow(folder, entry) else return :unplayable
  if stat.kind is :folder { return :folder }

  is_name_utf8 = system.raw_name_bytes(entry.name) == entry.name.bytes
  if stat.kind is :file and stat.size > 0 and is_name_utf8 { :playable } else { :unplayable }
}

// Returns none for a link that leads nowhere, out of the folder or round in a loop.
fn follow(folder: Path, entry: io.WalkEntry) -> io.Stat? {
  if entry.stat.kind is not :link { return entry.stat }
  {
    if stays_inside(folder, entry.name) { io.stat(entry.path) } else { none }
  } catch io.Error { reason: :denied | :invalid | :not_folder, .. } {
    none
  }
}

// Whether a path leads to something without ever leaving the folder. This reads one link at a time,
// since any call that follows a link out of the folder prints advice on package.stet.
fn stays_inside(folder: Path, path: Str) -> Bool {
  var reached = List<Text>(), ahead = names_in(path).reversed(), links = 0
  while ahead.pop() is some(name) {
    if name == ".." {
      _ = reached.pop() else return false
      continue
    }

    reached.push(name)
    next = folder.inside(reached.join("/")) else return false
    stat = io.stat_no_follow(next) else return false
    if stat.kind is not :link { continue }

    _ = reached.pop()
    links += 1
    if links > max_links { return false }

    target = system.decode_file_name(file_details.link_target(next))
    var names = names_in(target)
    if target.starts_with("/") {
      names = names_below(folder, names) else return false
      reached.clear()
    }

    ahead += names.reversed()
  }

  true
}

// Returns what follows the folder in an absolute path, or none if it starts anywhere else.
fn names_below(folder: Path, names: [Text]) -> List<Text>? {
  for spelling in [io.real_path(folder), folder.display()] {
    top = names_in(spelling)
    if spelling.starts_with("/") and names.first_items(top.size) == top { return names[top.size..] }
  }

  none
}

fn names_in(path: Str) -> List<Text> {
  path.split('/').filter(name => name is not "" | ".").map(name => copy name)
}
