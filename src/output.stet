// Saves a run's pages, in place of all of an earlier run's.
import file_trees
import io
import system
import ./page
import ./report { Folder }

// The output folder holds something that replacing it would destroy.
pub data ForeignFile { name: Text }

// The whole folder is swapped in one step, so a sheet for a field that was renamed or removed can't
// outlive the order that it belonged to.
pub fn save(out: Path, folders: [Folder]) {
  claim before swap_in(_, _) { check_replaceable returned _ }

  check_replaceable(out)
  swap_in(out, folders)
}

fn check_replaceable(out: Path) {
  entries = io.walk(out, _ => true) catch io.Error { reason: :missing, .. } { return }
  for entry in entries {
    if entry.stat.kind is not :folder and not is_disposable(entry) {
      fail ForeignFile { name: entry.name }
    }
  }
}

fn is_disposable(entry: io.WalkEntry) -> Bool {
  if entry.stat.kind is not :file { return false }

  // A Mac leaves this in any folder that someone has looked at.
  if entry.name == ".DS_Store" or entry.name.ends_with("/.DS_Store") { return true }
  if not entry.name.ends_with(".txt") { return false }

  // Another run may have just replaced the folder.
  text = io.read(entry.path) catch io.Error { reason: :missing, .. } { return true }
  text.ends_with(page.footer)
}

fn swap_in(out: Path, folders: [Folder]) {
  options = system.TreeOptions {
    max_total_bytes: Size.largest(),
    max_entries: Size.largest(),
    mode: 0o666,
    replace_target: true,
  }

  file_trees.save_tree_with(out, options, (edit tree) => {
    for folder in folders {
      tree.add_folder(folder.name)
      for file in folder.files {
        tree.add_file("{folder.name}/{file.name}", fill: add => add(file.text))
      }
    }
  })
}
