// Compares paths as a Mac or Windows does. Two spellings that have one key are the same file there.
// Which function gives the key depends on where the path came from, but the keys of the first two
// can be compared with each other.
import unicode

// The key of a path as the log spells it, with any case, slashes and detours.
pub fn file_key(file: Str) -> Text {
  path = unicode.name_key(file).replace("\\", "/")
  var names = List<Str>()
  for name in path.split('/') {
    match name {
      "" | "." => {}
      ".." if names.last() is some(folder) and folder != ".." => _ = names.pop()
      else => names.push(name)
    }
  }

  names.join("/")
}

// The key of a path that was listed in the audio folder. The slashes keep a space at either end
// from being trimmed, since " a.wav" isn't a.wav on any disk.
pub fn disk_key(path: Str) -> Text { file_key("./{path}/") }

// The key of a path's last name alone. One folder can't hold two files that have the same.
pub fn bare_name_key(path: Str) -> Text { file_key(name_of(path)) }

pub fn name_of(path: Str) -> Text {
  claim path.ends_with(result) and every byte in result.bytes { byte is not '/' | '\\' }
  claim result == path or path[path.size - result.size - 1] is '/' | '\\'

  slash = path.bytes.find_last_where(byte => byte is '/' | '\\') else return path
  path[slash + 1..]
}

pub fn is_absolute(file: Str) -> Bool {
  file.replace("\\", "/").bytes is ['/', ..] | ['a'..='z' | 'A'..='Z', ':', '/', ..]
}
