// The names that recordings are saved under. A name's code comes from its clip alone, so it says
// what's in the file however the script has changed since.
import big { Nat }
import codec
import sha256
import system
import ./cast
import ./clips { Clip, Take }
import ./file_paths { file_key }

const code_digits = 16

// What a name such as ann-e3b7e73f5933819a-2.wav ends in: which clip it is, and which take of it.
pub data Tag { code: Text, number: Nat }

// Studios hold files with these codes, so what's hashed must never change.
pub fn code_of(clip: Clip) -> Text {
  parts: List<Text> = [
    on_one_line(clip.role.language),
    on_one_line(clip.role.character),
    clip.delivery,
    clip.speech.with_whole_marks(),
  ]

  codec.hex(sha256.sha256(parts.join("\n"))[..code_digits / 2])
}

// A line break in one of these names could pass for the one after it, and give two clips one code.
// They're in lower case, so none has an N of its own.
fn on_one_line(name: Str) -> Text { name.replace("\n", "N") }

// Reads the tag of a path in the audio folder. Returns none unless the path ends in CODE-N, a dot
// and an extension, in any case.
pub fn Tag.of(path: Str) -> Tag? {
  lower = path.lower_ascii()
  (stem, extension) = lower.cut_last('.')
  if not is_extension(try extension) { return none }

  (start, digits) = stem.cut_last('-')
  code = start.last_bytes(code_digits)
  if code.size != code_digits or not code.bytes.all(byte => byte is '0'..='9' | 'a'..='f') {
    return none
  }

  Tag { code, number: try Nat.parse_decimal(try digits, system.no_limit) }
}

// Reads the tag of a path in the log, which may spell its file in other ways, as in "CODE-1.wav/.".
pub fn Tag.of_logged(file: Str) -> Tag? { Tag.of(file_key(file)) }

fn is_extension(text: Str) -> Bool {
  not text.is_empty() and text.bytes.all(byte => byte.is_letter() or byte.is_digit())
}

pub fn Tag.file_name(self, actor: Str) -> Text { "{cast.slug(actor)}-{@code}-{@number}.wav" }

// Whether no row of the log has this code and number.
pub spec fn Tag.is_unlogged(self, log: [Take]) -> Bool {
  every logged in log {
    Tag.of_logged(logged.file) returns _ and Tag.of_logged(logged.file) != self
  }
}
