// Saves a run's pages, in place of all of an earlier run's.
import crc
import file_trees
import io
import system
import unicode
import ./report { Folder }

// The output folder holds something that replacing it would destroy.
pub data ForeignFile { name: Text }

// The whole folder is swapped in one step, so a sheet for a field that was renamed or removed can't
// outlive the order that it belonged to.
pub fn save(out: Path, folders: [Folder]) {
  claim before swap_in(replaced, _, _) {
    last check_replaceable(looked_at, _) returned _ and identical(looked_at, replaced)
  }

  claim never uses files except [files.read, swap_in]

  checked = check_replaceable(out, Map())
  swap_in(out, folders, checked)
}

// Returns the state of each file, by name. One that's still as it was in `checked` isn't read
// again.
fn check_replaceable(out: Path, checked: Map<Text, io.Stat>) -> Map<Text, io.Stat> {
  entries = io.walk(out, _ => true) catch io.Error { reason: :missing, .. } { return Map() }
  for entry in entries {
    if entry.stat.kind is :folder or checked.get(entry.name) == entry.stat { continue }
    if not is_disposable(entry) { fail ForeignFile { name: entry.name } }
  }

  Map.of(entries, entry => (entry.name, entry.stat))
}

fn is_disposable(entry: io.WalkEntry) -> Bool {
  if entry.stat.kind is not :file { return false }

  // A Mac leaves this in any folder that someone has looked at.
  if entry.name == ".DS_Store" or entry.name.ends_with("/.DS_Store") { return true }
  if not entry.name.ends_with(".txt") { return false }

  // Another run may have just replaced the folder.
  text = io.read(entry.path) catch io.Error { reason: :missing, .. } { return true }
  page_size = Size.of(text.size - check_line("", []).size) else return false
  text.ends_with(check_line(entry.name, text[..page_size]))
}

// Each file ends with this line, which is how a later run knows that it may replace the file. It
// stops matching once the page is edited, or is copied or moved to another name in the folder.
fn check_line(name: Str, page: [u8]) -> Text {
  // Some disks list an accented letter as two characters, however it was written.
  code = crc.crc64(crc.crc64(0, "{unicode.nfc(name)}\n"), page)
  "Check code {code.hex(16)}\n"
}

fn swap_in(out: Path, folders: [Folder], checked: Map<Text, io.Stat>) {
  options = system.TreeOptions {
    max_total_bytes: Size.largest(),
    max_entries: Size.largest(),
    mode: 0o666,
    replace_target: true,
  }

  file_trees.save_tree_with(out, options, (edit tree) => {
    for folder in folders {
      tree.add_folder(folder.name)
      for file in folder.files {
        name = "{folder.name}/{file.name}"
        tree.add_file(name, fill: add => add(file.text + check_line(name, file.text)))
      }
    }

    // Writing takes a while, and someone may have saved a file in the old folder meanwhile.
    _ = check_replaceable(out, checked)
  })
}
