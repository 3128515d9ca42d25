// Leaves the folders out of the map, for an app that keeps its recordings in one folder.
import ./clips { Take }
import ./tables { Rows }
import ./take_log { file_key }

// Names alone wouldn't tell the app which recordings to play. Each problem gives the paths.
pub data UnclearNames { problems: List<Text> }

pub fn without_folders(take map: Rows) -> Rows {
  for edit row in map { row[2] = name_of(row[2]) }
  map
}

// Fails if a name in the flat map could lead the app to the wrong recording, or to none. `map` has
// whole paths.
pub fn check_names(map: Rows, takes: [Take], unplayable: [Text]) {
  played_files = Set.of(map.map(row => row[2][..]))
  var played_by_name = Map<Text, Size>(), problems = List<Text>()
  for at, logged in takes {
    if not played_files.has(logged.file) { continue }

    key = key_of(logged.file)
    if key is "" | ".." {
      problems.push("\"{logged.file}\" doesn't end in a file's name")
    } else {
      _ = played_by_name.get_or_insert(key, at)
    }
  }

  for other in takes {
    at = played_by_name.get(key_of(other.file)) else continue
    if not other.is_missing and (other.status is :rejected or other.clip != takes[at].clip) {
      problems.push(clash(takes[at].file, other.file))
    }
  }

  for file in unplayable {
    if played_by_name.get(key_of(file)) is some(at) { problems.push(clash(takes[at].file, file)) }
  }

  if not problems.is_empty() { fail UnclearNames { problems } }
}

fn clash(played: Str, other: Str) -> Text {
  "\"{played}\" and \"{other}\" have the same name, so rename one"
}

fn name_of(path: Str) -> Text {
  (whole, name) = path.replace("\\", "/").cut_last('/')
  name else whole
}

// One folder on a Mac or Windows can't hold two names that have the same key.
fn key_of(path: Str) -> Text { file_key(name_of(path)) }
