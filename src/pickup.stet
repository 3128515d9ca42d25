// Compares the log with what's in the audio folder.
import big { Nat }
import ./audio_folder { Entry }
import ./clips { Clip, Cue, Take }
import ./file_paths { disk_key, file_key }
import ./take_files { is_there, mark_missing }
import ./take_names { Tag, code_of }

pub type Pickup {
  pub readonly takes: List<Take>,     // The log's, marked if missing, and then the found.
  pub readonly found: List<Take>,     // These are by number, and then by path.
  pub readonly unknown: List<Text>,   // The other .wav files that aren't logged.
  pub readonly entries: List<Entry>,  // All that was in the folder, logged or not.
  highest: Map<Text, Nat>,            // Each code's highest number in the folder or the log.
}

// Two different clips have the same code, so a file's name couldn't say which of them it holds.
pub data SharedCode { first_text: Text, second_text: Text }

// The entries are in the order of their paths.
pub fn Pickup.of(cues: [Cue], log: [Take], entries: [Entry]) -> Pickup {
  claim if succeeds { result.is_of(cues, log, entries) }

  first_cues = first_cue_by_code(cues)
  logged_keys = Set.of(log.map(logged => file_key(logged.file)))
  logged_tags = tags_in_log(log)

  var numbered = List<(Nat, Take)>(), found_keys = Set<Text>(), unknown = List<Text>()
  for entry in entries {
    invariant every pair in numbered { is_found(pair.1, cues, log, entries) }

    key = disk_key(entry.path)
    is_wav = entry.path.lower_ascii().ends_with(".wav")
    if entry.kind is :folder or not is_wav or logged_keys.has(key) { continue }

    // Only one of A.wav and a.wav is found, since the log couldn't hold both.
    if entry.kind is :playable
        and Tag.of(entry.path) is some(tag)
        and not logged_tags.has(tag)
        and first_cues.get(tag.code) is some(at)
        and found_keys.add(key) {
      cue = cues[at]
      numbered.push(
        (
          tag.number,
          Take { file: entry.path, status: :unreviewed, wording: cue.wording, clip: cue.clip },
        )
      )
    } else {
      unknown.push(entry.path)
    }
  }

  numbered.sort_with((a, b) => a.0.compare(b.0) < 0)
  found = numbered.map(pair => pair.1)
  highest = highest_numbers(logged_tags.keys() + tags_in_folder(entries))
  Pickup { takes: mark_missing(log, entries) + found, found, unknown, entries, highest }
}

// What the clip's next take is to be saved as.
pub fn Pickup.next_tag(self, clip: Clip) -> Tag {
  claim has_code(clip, result.code) and not @is_used_up(result)

  code = code_of(clip)
  Tag { number: (@highest.get(code) else Nat.zero()).add(Nat.from_u64(1)), code }
}

fn tags_in_log(log: [Take]) -> Set<Tag> {
  claim every logged in log {
    Tag.of_logged(logged.file) returns _
      and if Tag.of_logged(logged.file) is some(tag) { result.has(tag) }
  }

  var tags = Set<Tag>()
  for logged in log {
    if Tag.of_logged(logged.file) is some(tag) { _ = tags.add(tag) }
  }

  tags
}

fn tags_in_folder(entries: [Entry]) -> List<Tag> {
  claim every entry in entries {
    Tag.of(entry.path) returns _ and if Tag.of(entry.path) is some(tag) { result.has(tag) }
  }

  entries.filter_map(entry => Tag.of(entry.path))
}

fn highest_numbers(tags: [Tag]) -> Map<Text, Nat> {
  claim every tag in tags {
    result.get(tag.code) is some(held) and tag.number.value() <= held.value()
  }

  var highest = Map<Text, Nat>()
  for tag in tags {
    if highest.get(tag.code) is some(held) and held.compare(tag.number) >= 0 { continue }
    highest[tag.code] = tag.number
  }

  highest
}

// Returns the position of the first cue that needs each code's clip.
fn first_cue_by_code(cues: [Cue]) -> Map<Text, Size> {
  claim if succeeds {
    every code, at in result { at < cues.size and has_code(cues[at].clip, code) }
  }

  claim if succeeds { have_own_codes(cues) }

  var first_cues = Map<Text, Size>()
  for at, cue in cues {
    first = cues[first_cues.get_or_insert(code_of(cue.clip), at)]
    if first.clip != cue.clip {
      fail SharedCode { first_text: first.wording.text, second_text: cue.wording.text }
    }
  }

  first_cues
}

// The rest of this file defines the terms that the claims use.

pub spec fn Pickup.is_of(self, cues: [Cue], log: [Take], entries: [Entry]) -> Bool {
  @keeps_the_log(log)
    and @notices_missing_files(entries)
    and @entries == entries
    and @finds_only_named_takes(cues, log, entries)
    and @knows_used_numbers(log, entries)
    and have_own_codes(cues)
}

// The takes are the log's, with their files, statuses and words as they were, and then the found.
spec fn Pickup.keeps_the_log(self, log: [Take]) -> Bool {
  @takes.size == log.size + @found.size
    and (every at, logged in log {
      @takes[at] == Take { ..logged, is_missing: @takes[at].is_missing }
    })
    and @takes[log.size..] == @found
}

spec fn Pickup.notices_missing_files(self, entries: [Entry]) -> Bool {
  every logged in @takes { logged.is_missing or is_there(logged.file, entries) }
}

// A found take is unreviewed, and has the words of a cue whose code is in its name. No row of the
// log has that code and number, so a rejected take can't come back as a copy.
spec fn Pickup.finds_only_named_takes(self, cues: [Cue], log: [Take], entries: [Entry]) -> Bool {
  every new in @found { is_found(new, cues, log, entries) }
}

spec fn is_found(new: Take, cues: [Cue], log: [Take], entries: [Entry]) -> Bool {
  new.status is :unreviewed
    and (any entry in entries { entry.path == new.file and entry.kind is :playable })
    and (any cue in cues { cue.clip == new.clip and cue.wording == new.wording })
    and Tag.of(new.file) returns _
    and Tag.of(new.file) is some(tag)
    and has_code(new.clip, tag.code)
    and tag.is_unlogged(log)
}

spec fn Pickup.knows_used_numbers(self, log: [Take], entries: [Entry]) -> Bool {
  (every logged in log {
    Tag.of_logged(logged.file) returns _
      and if Tag.of_logged(logged.file) is some(tag) { @is_used_up(tag) }
  })
    and every entry in entries {
      Tag.of(entry.path) returns _ and if Tag.of(entry.path) is some(tag) { @is_used_up(tag) }
    }
}

pub spec fn Pickup.is_used_up(self, tag: Tag) -> Bool {
  @highest.get(tag.code) is some(held) and tag.number.value() <= held.value()
}

spec fn have_own_codes(cues: [Cue]) -> Bool {
  every cue in cues {
    every other in cues {
      every code: Text {
        if has_code(cue.clip, code) and has_code(other.clip, code) { cue.clip == other.clip }
      }
    }
  }
}

pub spec fn has_code(clip: Clip, code: Str) -> Bool {
  code_of(clip) returns _ and code_of(clip) == code
}
