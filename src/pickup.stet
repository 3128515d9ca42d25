// Compares the log with what's in the audio folder.
import big { Nat }
import ./audio_folder { Entry }
import ./clips { Clip, Cue, Take }
import ./take_log { file_key }
import ./take_names { Tag, code_of }

pub type Pickup {
  pub readonly takes: List<Take>,    // The log's, with the missing ones marked, and then the found.
  pub readonly found: List<Take>,    // These are by number, and then by path.
  pub readonly unknown: List<Text>,  // The other .wav files that aren't logged.
  highest: Map<Text, Nat>,           // Each code's highest number in the folder or the log.
}

// Two different clips have the same code, so a file's name couldn't say which of them it holds.
pub data SharedCode { first_text: Text, second_text: Text }

// The entries are in the order of their paths.
pub fn Pickup.of(cues: [Cue], log: [Take], entries: [Entry]) -> Pickup {
  first_cues = first_cue_by_code(cues)
  logged_keys = Set.of(log.map(logged => file_key(logged.file)))
  logged_tags = Set.of(log.filter_map(logged => Tag.of(file_key(logged.file))))

  var numbered = List<(Nat, Take)>(), found_keys = Set<Text>(), unknown = List<Text>()
  for entry in entries {
    key = key_of(entry)
    if entry.kind is :folder or logged_keys.has(key) { continue }

    // Only one of A.wav and a.wav is found, since the log couldn't hold both.
    if entry.kind is :playable
        and Tag.of(entry.path) is some(tag)
        and not logged_tags.has(tag)
        and first_cues.get(tag.code) is some(at)
        and found_keys.add(key) {
      cue = cues[at]
      numbered.push(
        (
          tag.number,
          Take { file: entry.path, status: :unreviewed, wording: cue.wording, clip: cue.clip },
        )
      )
    } else if entry.path.lower_ascii().ends_with(".wav") {
      unknown.push(entry.path)
    }
  }

  numbered.sort_with((a, b) => a.0.compare(b.0) < 0)
  found = numbered.map(pair => pair.1)
  highest = highest_numbers(logged_tags.keys() + entries.filter_map(entry => Tag.of(entry.path)))
  Pickup { takes: mark_missing(log, entries) + found, found, unknown, highest }
}

// What the clip's next take is to be saved as.
pub fn Pickup.next_tag(self, clip: Clip) -> Tag {
  code = code_of(clip)
  Tag { number: (@highest.get(code) else Nat.zero()).add(Nat.from_u64(1)), code }
}

fn highest_numbers(tags: [Tag]) -> Map<Text, Nat> {
  var highest = Map<Text, Nat>()
  for tag in tags {
    if highest.get(tag.code) is some(held) and held.compare(tag.number) >= 0 { continue }
    highest[tag.code] = tag.number
  }

  highest
}

// Returns the position of the first cue that needs each code's clip.
fn first_cue_by_code(cues: [Cue]) -> Map<Text, Size> {
  var first_cues = Map<Text, Size>()
  for at, cue in cues {
    first = cues[first_cues.get_or_insert(code_of(cue.clip), at)]
    if first.clip != cue.clip {
      fail SharedCode { first_text: first.wording.text, second_text: cue.wording.text }
    }
  }

  first_cues
}

fn mark_missing(log: [Take], entries: [Entry]) -> List<Take> {
  // Where a disk tells A.wav from a.wav, the app might play either, unless the log spells one out.
  var by_path = Map<Text, Bool>(), by_key = Map<Text, Bool>()
  for entry in entries {
    is_playable = entry.kind is :playable
    by_path[entry.path] = is_playable
    edit are_all_playable = by_key.get_or_insert(key_of(entry), true)
    are_all_playable = are_all_playable and is_playable
  }

  log.map(logged => {
    is_playable = by_path.get(logged.file) else by_key.get(file_key(logged.file)) else false
    Take { ..logged, is_missing: not is_playable }
  })
}

// The slashes keep a space at either end from being trimmed, since " a.wav" isn't a.wav on any
// disk.
fn key_of(entry: Entry) -> Text { file_key("./{entry.path}/") }
