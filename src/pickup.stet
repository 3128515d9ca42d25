// Compares the log with what's in the audio folder.
import ./audio_folder { Entry }
import ./clips { Take }
import ./take_log { file_key }

pub type Pickup {
  pub readonly takes: List<Take>,  // The log's, with the missing ones marked.
}

pub fn Pickup.of(log: [Take], entries: [Entry]) -> Pickup {
  Pickup { takes: mark_missing(log, entries) }
}

fn mark_missing(log: [Take], entries: [Entry]) -> List<Take> {
  // Where a disk tells A.wav from a.wav, the app might play either, unless the log spells one out.
  var by_path = Map<Text, Bool>(), by_key = Map<Text, Bool>()
  for entry in entries {
    is_playable = entry.kind is :playable
    by_path[entry.path] = is_playable
    edit are_all_playable = by_key.get_or_insert(key_of(entry), true)
    are_all_playable = are_all_playable and is_playable
  }

  log.map(logged => {
    is_playable = by_path.get(logged.file) else by_key.get(file_key(logged.file)) else false
    Take { ..logged, is_missing: not is_playable }
  })
}

// The slashes keep a space at either end from being trimmed, since " a.wav" isn't a.wav on any
// disk.
fn key_of(entry: Entry) -> Text { file_key("./{entry.path}/") }
