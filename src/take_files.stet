// Works out which file in the audio folder is a take's.
//
// A disk that tells A.wav from a.wav can hold both, though they're one path to the log. If a take
// is spelled as one of these twins, that's its file. Otherwise nothing says which is, and the two
// questions here are meant to get different answers:
// - `mark_missing` asks whether the app would play a sound. It would if every twin has one.
// - `takes_held` asks whether a file is known to hold the take, for --flat. None of the twins is.
import ./audio_folder { Entry }
import ./clips { Take }
import ./file_paths { disk_key, file_key }

// What the folder has at a take's path.
type Match = nothing | one_entry(at: Size) | twins(are_all_playable: Bool)

pub fn mark_missing(log: [Take], entries: [Entry]) -> List<Take> {
  claim result.size == log.size
  claim every at, logged in log {
    result[at] == Take { ..logged, is_missing: result[at].is_missing }
  }

  claim every logged in result { logged.is_missing or is_there(logged.file, entries) }

  matches = match_files(log, entries)
  List.filled_by(log.size, at => {
    Take { ..log[at], is_missing: not matches[at].is_playable(entries) }
  })
}

// Returns the position of the take that each entry holds, if it holds one.
pub fn takes_held(takes: [Take], entries: [Entry]) -> List<Size?> {
  claim result.size == entries.size
  claim every at, entry in entries {
    if result[at] is some(held) {
      held < takes.size and not takes[held].is_missing and is_file_of(entry, takes[held].file)
    }
  }

  var held = List<Size?>.filled(entries.size, none)
  for at, matched in match_files(takes, entries) {
    if matched is :one_entry(entry_at)
        and matched.is_playable(entries)
        and not takes[at].is_missing {
      held[entry_at] = at
    }
  }

  held
}

// Returns a match for each take.
fn match_files(takes: [Take], entries: [Entry]) -> List<Match> {
  claim result.size == takes.size
  claim every at, logged in takes { result[at].is_for_file(logged.file, entries) }

  var by_path = Map<Text, Match>(), by_key = Map<Text, Match>()
  for at, entry in entries {
    invariant every path, matched in by_path { matched.is_for_file(path, entries) }
    invariant every key, matched in by_key { matched.is_for_key(key, entries) }

    by_path[entry.path] = :one_entry(at)
    edit matched = by_key.get_or_insert(disk_key(entry.path), :nothing)
    matched = if matched is :nothing {
      :one_entry(at)
    } else {
      :twins(matched.is_playable(entries) and entry.kind is :playable)
    }
  }

  takes.map(logged => by_path.get(logged.file) else by_key.get(file_key(logged.file)) else :nothing)
}

fn Match.is_playable(self, entries: [Entry]) -> Bool {
  match self {
    :nothing => false
    :one_entry(at) => entries[at].kind is :playable
    :twins(are_all_playable) => are_all_playable
  }
}

// The rest of this file defines the terms that the claims use.

// Whether the folder has a file that can be played at this path, as the log compares paths.
pub spec fn is_there(file: Str, entries: [Entry]) -> Bool {
  any entry in entries { is_file_of(entry, file) }
}

pub spec fn is_file_of(entry: Entry, file: Str) -> Bool {
  entry.kind is :playable and is_at(entry, file)
}

spec fn Match.is_for_file(self, file: Str, entries: [Entry]) -> Bool {
  match self {
    :nothing => true
    :one_entry(at) => at < entries.size and is_at(entries[at], file)
    :twins(are_all_playable) => not are_all_playable or is_there(file, entries)
  }
}

spec fn Match.is_for_key(self, key: Str, entries: [Entry]) -> Bool {
  match self {
    :nothing => true
    :one_entry(at) => at < entries.size and has_key(entries[at], key)
    :twins(are_all_playable) => not are_all_playable
      or any entry in entries { entry.kind is :playable and has_key(entry, key) }
  }
}

spec fn is_at(entry: Entry, file: Str) -> Bool {
  entry.path == file or (file_key(file) returns _ and has_key(entry, file_key(file)))
}

spec fn has_key(entry: Entry, key: Str) -> Bool {
  disk_key(entry.path) returns _ and disk_key(entry.path) == key
}
