// Compares the log with what's in the audio folder.
import big { Nat }
import ./audio_folder { Entry }
import ./clips { Clip, Cue, Take }
import ./file_paths { disk_key, file_key }
import ./take_names { Tag, code_of }

pub type Pickup {
  pub readonly takes: List<Take>,     // The log's, marked if missing, and then the found.
  pub readonly found: List<Take>,     // These are by number, and then by path.
  pub readonly unknown: List<Text>,   // The other .wav files that aren't logged.
  pub readonly entries: List<Entry>,  // All that was in the folder, logged or not.
  highest: Map<Text, Nat>,            // Each code's highest number in the folder or the log.
}

// Two different clips have the same code, so a file's name couldn't say which of them it holds.
pub data SharedCode { first_text: Text, second_text: Text }

// The entries are in the order of their paths.
pub fn Pickup.of(cues: [Cue], log: [Take], entries: [Entry]) -> Pickup {
  claim if succeeds { result.is_of(cues, log, entries) }

  first_cues = first_cue_by_code(cues)
  logged_keys = Set.of(log.map(logged => file_key(logged.file)))
  logged_tags = tags_in_log(log)

  var numbered = List<(Nat, Take)>(), found_keys = Set<Text>(), unknown = List<Text>()
  for entry in entries {
    invariant every pair in numbered { is_found(pair.1, cues, log, entries) }

    key = disk_key(entry.path)
    is_wav = entry.path.lower_ascii().ends_with(".wav")
    if entry.kind is :folder or not is_wav or logged_keys.has(key) { continue }

    // Only one of A.wav and a.wav is found, since the log couldn't hold both.
    if entry.kind is :playable
        and Tag.of(entry.path) is some(tag)
        and not logged_tags.has(tag)
        and first_cues.get(tag.code) is some(at)
        and found_keys.add(key) {
      cue = cues[at]
      numbered.push(
        (
          tag.number,
          Take { file: entry.path, status: :unreviewed, wording: cue.wording, clip: cue.clip },
        )
      )
    } else {
      unknown.push(entry.path)
    }
  }

  numbered.sort_with((a, b) => a.0.compare(b.0) < 0)
  found = numbered.map(pair => pair.1)
  highest = highest_numbers(logged_tags.keys() + tags_in_folder(entries))
  Pickup { takes: mark_missing(log, entries) + found, found, unknown, entries, highest }
}

// What the clip's next take is to be saved as.
pub fn Pickup.next_tag(self, clip: Clip) -> Tag {
  claim has_code(clip, result.code) and not @is_used_up(result)

  code = code_of(clip)
  Tag { number: (@highest.get(code) else Nat.zero()).add(Nat.from_u64(1)), code }
}

fn tags_in_log(log: [Take]) -> Set<Tag> {
  claim every logged in log {
    Tag.of_logged(logged.file) returns _
      and if Tag.of_logged(logged.file) is some(tag) { result.has(tag) }
  }

  var tags = Set<Tag>()
  for logged in log {
    if Tag.of_logged(logged.file) is some(tag) { _ = tags.add(tag) }
  }

  tags
}

fn tags_in_folder(entries: [Entry]) -> List<Tag> {
  claim every entry in entries {
    Tag.of(entry.path) returns _ and if Tag.of(entry.path) is some(tag) { result.has(tag) }
  }

  entries.filter_map(entry => Tag.of(entry.path))
}

fn highest_numbers(tags: [Tag]) -> Map<Text, Nat> {
  claim every tag in tags {
    result.get(tag.code) is some(held) and tag.number.value() <= held.value()
  }

  var highest = Map<Text, Nat>()
  for tag in tags {
    if highest.get(tag.code) is some(held) and held.compare(tag.number) >= 0 { continue }
    highest[tag.code] = tag.number
  }

  highest
}

// Returns the position of the first cue that needs each code's clip.
fn first_cue_by_code(cues: [Cue]) -> Map<Text, Size> {
  claim if succeeds {
    every code, at in result { at < cues.size and has_code(cues[at].clip, code) }
  }

  claim if succeeds { have_own_codes(cues) }

  var first_cues = Map<Text, Size>()
  for at, cue in cues {
    first = cues[first_cues.get_or_insert(code_of(cue.clip), at)]
    if first.clip != cue.clip {
      fail SharedCode { first_text: first.wording.text, second_text: cue.wording.text }
    }
  }

  first_cues
}

fn mark_missing(log: [Take], entries: [Entry]) -> List<Take> {
  claim result.size == log.size
  claim every at, logged in log {
    result[at] == Take { ..logged, is_missing: result[at].is_missing }
  }

  claim every logged in result { logged.is_missing or is_there(logged.file, entries) }

  // Where a disk tells A.wav from a.wav, the app might play either, unless the log spells one out.
  var by_path = Map<Text, Bool>(), by_key = Map<Text, Bool>()
  for entry in entries {
    invariant every path, is_playable in by_path { not is_playable or is_there(path, entries) }
    invariant every key, is_playable in by_key {
      not is_playable or any other in entries { other.kind is :playable and has_key(other, key) }
    }

    is_playable = entry.kind is :playable
    by_path[entry.path] = is_playable
    edit are_all_playable = by_key.get_or_insert(disk_key(entry.path), true)
    are_all_playable = are_all_playable and is_playable
  }

  log.map(logged => {
    is_playable = by_path.get(logged.file) else by_key.get(file_key(logged.file)) else false
    Take { ..logged, is_missing: not is_playable }
  })
}

// Returns the position of the take that each entry holds, if it holds one. A row of the log is for
// one file, so of twins such as A.wav and a.wav, only one that's spelled as in the log is its take.
pub fn takes_held(takes: [Take], entries: [Entry]) -> List<Size?> {
  claim result.size == entries.size
  claim every at, entry in entries {
    if result[at] is some(held) { held < takes.size and is_file_of(entry, takes[held].file) }
  }

  var by_path = Map<Text, Size>(), by_key = Map<Text, Size>(), spellings = Map<Text, Int>()
  for at, logged in takes {
    invariant every path, held in by_path { held < at and takes[held].file == path }
    invariant every key, held in by_key {
      held < at and file_key(takes[held].file) returns _ and file_key(takes[held].file) == key
    }

    by_path[logged.file] = at
    by_key[file_key(logged.file)] = at
  }

  for entry in entries { spellings.increment(disk_key(entry.path)) }

  entries.map(entry => {
    if entry.kind is not :playable { return none }
    key = disk_key(entry.path)
    by_path.get(entry.path) else if spellings.get(key) == 1 { by_key.get(key) } else { none }
  })
}

// The rest of this file defines the terms that the claims use.

pub spec fn Pickup.is_of(self, cues: [Cue], log: [Take], entries: [Entry]) -> Bool {
  @keeps_the_log(log)
    and @notices_missing_files(entries)
    and @entries == entries
    and @finds_only_named_takes(cues, log, entries)
    and @knows_used_numbers(log, entries)
    and have_own_codes(cues)
}

// The takes are the log's, with their files, statuses and words as they were, and then the found.
spec fn Pickup.keeps_the_log(self, log: [Take]) -> Bool {
  @takes.size == log.size + @found.size
    and (every at, logged in log {
      @takes[at] == Take { ..logged, is_missing: @takes[at].is_missing }
    })
    and @takes[log.size..] == @found
}

spec fn Pickup.notices_missing_files(self, entries: [Entry]) -> Bool {
  every logged in @takes { logged.is_missing or is_there(logged.file, entries) }
}

// Whether the folder has a file that can be played at this path, as the log compares paths.
pub spec fn is_there(file: Str, entries: [Entry]) -> Bool {
  any entry in entries { is_file_of(entry, file) }
}

pub spec fn is_file_of(entry: Entry, file: Str) -> Bool {
  entry.kind is :playable
    and (entry.path == file or (file_key(file) returns _ and has_key(entry, file_key(file))))
}

spec fn has_key(entry: Entry, key: Str) -> Bool {
  disk_key(entry.path) returns _ and disk_key(entry.path) == key
}

// A found take is unreviewed, and has the words of a cue whose code is in its name. No row of the
// log has that code and number, so a rejected take can't come back as a copy.
spec fn Pickup.finds_only_named_takes(self, cues: [Cue], log: [Take], entries: [Entry]) -> Bool {
  every new in @found { is_found(new, cues, log, entries) }
}

spec fn is_found(new: Take, cues: [Cue], log: [Take], entries: [Entry]) -> Bool {
  new.status is :unreviewed
    and (any entry in entries { entry.path == new.file and entry.kind is :playable })
    and (any cue in cues { cue.clip == new.clip and cue.wording == new.wording })
    and Tag.of(new.file) returns _
    and Tag.of(new.file) is some(tag)
    and has_code(new.clip, tag.code)
    and tag.is_unlogged(log)
}

spec fn Pickup.knows_used_numbers(self, log: [Take], entries: [Entry]) -> Bool {
  (every logged in log {
    Tag.of_logged(logged.file) returns _
      and if Tag.of_logged(logged.file) is some(tag) { @is_used_up(tag) }
  })
    and every entry in entries {
      Tag.of(entry.path) returns _ and if Tag.of(entry.path) is some(tag) { @is_used_up(tag) }
    }
}

pub spec fn Pickup.is_used_up(self, tag: Tag) -> Bool {
  @highest.get(tag.code) is some(held) and tag.number.value() <= held.value()
}

spec fn have_own_codes(cues: [Cue]) -> Bool {
  every cue in cues {
    every other in cues {
      every code: Text {
        if has_code(cue.clip, code) and has_code(other.clip, code) { cue.clip == other.clip }
      }
    }
  }
}

pub spec fn has_code(clip: Clip, code: Str) -> Bool {
  code_of(clip) returns _ and code_of(clip) == code
}
