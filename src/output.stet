// Saves the reports. The whole folder is replaced in one step, so that it never mixes two plans.
import file_trees
import io
import system
import ./old_reports
import ./reports { Report }

// The folder holds something that replacing it would destroy.
pub data ForeignFile { name: Text }

pub fn save(folder: Path, files: [Report]) {
  claim before file_trees.save_tree_with(_, _, _) { foreign_file returned none }

  // The folder that's replaced was listed first, and each thing in it was found to be replaceable.
  claim before file_trees.save_tree_with(target, _, _) {
    target == folder
      and last entries_in(listed) returned entries
      and listed == folder
      and every entry in entries { is_replaceable(listed, entry, files) returned true }
  }

  claim never uses files except [
    files.read,
    file_trees.save_tree_with,
    file_trees.TreeWriter.add_file,
  ]

  if foreign_file(folder, files) is some(name) { fail ForeignFile { name } }

  options = system.TreeOptions {
    max_total_bytes: Size.largest(),
    mode: 0o666,
    replace_target: true,
  }

  file_trees.save_tree_with(folder, options, (edit tree) => {
    // A run with another cast may have saved its lists since that search. From here on, none can.
    if foreign_file(folder, files) is some(name) { fail ForeignFile { name } }

    for file in files { tree.add_file(file.name, add => add(file.contents)) }
  })
}

// Links in the folder aren't followed, since `save` refuses them anyway.
pub fn holds(folder: Path, file: Path) -> Bool {
  entries_in(folder)
    .any(entry => entry.stat.kind is :file and io.is_same_file(path_of(folder, entry), file))
}

fn path_of(folder: Path, entry: io.Entry) -> Path { "{folder}/{entry.name}" }

fn entries_in(folder: Path) -> List<io.Entry> {
  // Nothing that the disk lists is left out, and only a missing folder passes for an empty one.
  claim if succeeds {
    io.list failed io.Error { reason: :missing, .. }
      or (last io.list(_) returned entries and identical(entries, result))
  }

  claim before io.list(listed) { listed == folder }

  io.list(folder) catch io.Error { reason: :missing, .. } { [] }
}

fn foreign_file(folder: Path, files: [Report]) -> Text? {
  entries_in(folder).first_where(entry => not is_replaceable(folder, entry, files))?.name
}

fn is_replaceable(folder: Path, entry: io.Entry, files: [Report]) -> Bool {
  // It's a plain file with a report's name, or a .DS_Store.
  claim if succeeds and result {
    entry.stat.kind is :file
      and (entry.name == ".DS_Store" or old_reports.kind_of(entry.name) is not none)
  }

  // A report is read, unless it has gone, and nobody has logged a take in it.
  claim if succeeds and result and entry.name != ".DS_Store" {
    io.read failed io.Error { reason: :missing, .. }
      or any io.read(_) returned contents { old_reports.is_untouched(entry.name, contents) }
  }

  // A recording list that has rows only gives way to a new one of the same name.
  claim if succeeds and result and entry.name.starts_with("record-") {
    files.any(file => file.name == entry.name)
      or io.read failed io.Error { reason: :missing, .. }
      or any io.read(_) returned contents { old_reports.is_empty_list(contents) }
  }

  // What's read is that report, and not another file.
  claim before io.read(path, _) { path == path_of(folder, entry) }

  if entry.stat.kind is not :file { return false }
  if entry.name == ".DS_Store" { return true }  // A Mac leaves this in a folder that it has shown.

  if old_reports.kind_of(entry.name) is none { return false }

  // Another run may have just replaced the folder.
  contents = io.read(path_of(folder, entry)) catch io.Error { reason: :missing, .. } { return true }

  if old_reports.is_nobodys_list(entry.name, files) and not old_reports.is_empty_list(contents) {
    return false
  }

  old_reports.is_untouched(entry.name, contents)
}
