// Leaves the folders out of the map, for an app that keeps its recordings in one folder.
import ./audio_folder { Entry }
import ./clips { Take }
import ./columns { MapColumn }
import ./file_paths { bare_name_key, name_of }
import ./tables { Rows }
import ./take_files { is_file_of, takes_held }

// Names alone wouldn't tell the app which recordings to play. Each problem gives the paths.
pub data UnclearNames { problems: List<Text> }

pub fn without_folders(take map: Rows) -> Rows {
  claim is_flat_copy(result, old map)

  for edit row in map { row[Int(MapColumn.file)] = name_of(row[Int(MapColumn.file)]) }
  map
}

// Fails if a name in the flat map could lead the app to the wrong recording, or to none. `map` has
// whole paths, and there are no entries without --audio.
pub fn check_names(map: Rows, takes: [Take], entries: [Entry]) {
  claim if succeeds {
    has_clear_names(map, takes) and names_only_usable_files(map, takes, entries)
  }

  played_by_name = first_played_by_name(map, takes)
  var problems = List<Text>()
  for key, at in played_by_name {
    if key is "" | ".." {
      problems.push("\"{takes[at].file}\" doesn't end in a file's name")
    }
  }

  problems += clashing_takes(played_by_name, takes)
  problems += other_clashing_files(played_by_name, takes, entries)
  if not problems.is_empty() { fail UnclearNames { problems } }
}

// Judges each take that isn't missing, by the name that its path ends in.
fn clashing_takes(played_by_name: Map<Text, Size>, takes: [Take]) -> List<Text> {
  proved require every _, at in played_by_name { at < takes.size }
  claim not result.is_empty() or has_harmless_namesakes(played_by_name, takes)

  var problems = List<Text>()
  for other in takes {
    at = played_by_name.get(bare_name_key(other.file)) else continue
    if not other.is_missing and not can_stand_in(other, takes[at]) {
      problems.push(clash(takes[at].file, other.file))
    }
  }

  problems
}

// Judges the files that `clashing_takes` hasn't: those that hold no take, and those whose take has
// a path that ends in another name, as "a.wav/." does.
fn other_clashing_files(
  played_by_name: Map<Text, Size>,
  takes: [Take],
  entries: [Entry],
) -> List<Text> {
  proved require every _, at in played_by_name { at < takes.size }
  claim if result.is_empty() and has_harmless_namesakes(played_by_name, takes) {
    every entry in entries {
      entry.kind is :folder
        or (bare_name_key(entry.path) returns _
          and if played_by_name.get(bare_name_key(entry.path)) is some(at) {
            is_usable_for(entry, takes[at], takes)
          })
    }
  }

  if entries.is_empty() { return [] }

  held = takes_held(takes, entries)
  var problems = List<Text>()
  for index, entry in entries {
    if entry.kind is :folder { continue }
    name = bare_name_key(entry.path)
    played = takes[played_by_name.get(name) else continue]
    match held[index] {
      some(at) if can_stand_in(takes[at], played) or bare_name_key(takes[at].file) == name => {}
      some(at) => problems.push(clash(played.file, takes[at].file))
      none => problems.push(clash(played.file, entry.path))
    }
  }

  problems
}

fn can_stand_in(other: Take, played: Take) -> Bool {
  not other.is_missing and other.status is not :rejected and other.clip == played.clip
}

// Returns the position of the first take in the map that has each name.
fn first_played_by_name(map: Rows, takes: [Take]) -> Map<Text, Size> {
  claim every _, at in result { at < takes.size }
  claim every logged in takes {
    if any row in map { row.get(Int(MapColumn.file)) == logged.file } {
      bare_name_key(logged.file) returns _ and result.has(bare_name_key(logged.file))
    }
  }

  played_files = Set.of(map.map(row => row[Int(MapColumn.file)][..]))
  var first_played = Map<Text, Size>()
  for at, logged in takes {
    if played_files.has(logged.file) {
      _ = first_played.get_or_insert(bare_name_key(logged.file), at)
    }
  }

  first_played
}

fn clash(played: Str, other: Str) -> Text {
  "\"{played}\" and \"{other}\" have the same name, so rename one"
}

// The rest of this file defines the terms that the claims use.

// Whether the rows are the map's, in its order, with each path cut to its name.
pub spec fn is_flat_copy(flat: Rows, map: Rows) -> Bool {
  flat.size == map.size and every at, row in map {
    flat[at].size == row.size and every column, cell in row {
      if column == Int(MapColumn.file) {
        is_name_of(flat[at][column], cell)
      } else {
        flat[at][column] == cell
      }
    }
  }
}

pub spec fn is_name_of(name: Str, path: Str) -> Bool {
  name_of(path) returns _ and name == name_of(path)
}

// Whether each take in the map shares its name only with takes that could be played in its place,
// or that are missing.
pub spec fn has_clear_names(map: Rows, takes: [Take]) -> Bool {
  every played in takes {
    if not played.is_missing and any row in map { row.get(Int(MapColumn.file)) == played.file } {
      every other in takes {
        names_differ(played.file, other.file) or is_harmless(other, played)
      }
    }
  }
}

// Whether each file that has the name of a take in the map is a usable take of the same clip.
pub spec fn names_only_usable_files(map: Rows, takes: [Take], entries: [Entry]) -> Bool {
  every played in takes {
    if not played.is_missing and any row in map { row.get(Int(MapColumn.file)) == played.file } {
      every entry in entries {
        entry.kind is :folder
          or names_differ(played.file, entry.path)
          or is_usable_for(entry, played, takes)
      }
    }
  }
}

spec fn is_usable_for(entry: Entry, played: Take, takes: [Take]) -> Bool {
  any usable in takes {
    is_file_of(entry, usable.file)
      and not usable.is_missing
      and usable.status is not :rejected
      and usable.clip == played.clip
  }
}

spec fn has_harmless_namesakes(played_by_name: Map<Text, Size>, takes: [Take]) -> Bool {
  every other in takes {
    bare_name_key(other.file) returns _
      and if played_by_name.get(bare_name_key(other.file)) is some(at) {
        at < takes.size and is_harmless(other, takes[at])
      }
  }
}

// This is kept apart from `can_stand_in`, which it checks, so that one slip can't change both.
spec fn is_harmless(namesake: Take, played: Take) -> Bool {
  namesake.is_missing or (namesake.status is not :rejected and namesake.clip == played.clip)
}

spec fn names_differ(path: Str, other: Str) -> Bool {
  bare_name_key(path) returns _
    and bare_name_key(other) returns _
    and bare_name_key(path) != bare_name_key(other)
}
