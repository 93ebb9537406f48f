import file_details
import system { FakeDisk }
import unix
import ./page
import ./report { File }

with Fs, Disk, FileInfo, FileControl = FakeDisk.new(), Process = unix.FakeProcess.new()

fn save_page(text: Str) {
  save("out", [
    Folder { name: "ash", files: [File { name: "order.txt", text: text + page.footer }] },
  ])
}

test "a file isn't taken for a page because it looks a little like one" {
  (name, text) = each(
    ("order.bak", "Old" + page.footer),
    ("order.txt.bak", "Old" + page.footer),
    ("notes.txt", page.footer + "Ask about lime."),
    ("unchecked.txt", "Old" + page.footer),
    ("empty.txt", Text("")),
    ("my.DS_Store", Text("mine")),
    (".hidden", Text("mine")),
    (".git/HEAD", Text("mine")),
  )
  save_page("Old")
  io.make_folders("out/ash/.git")
  Fs.write_file("out/ash/{name}", text)
  expect save_page("New") fails ForeignFile { .. }
  expect Fs.files["out/ash/{name}"] == text.bytes
  expect io.read_text("out/ash/order.txt").starts_with("Old")
}

test "a page is still known on a disk that lists its accents apart" {
  save("out", [Folder { name: "c\u{f4}te", files: [File { name: "order.txt", text: "Old" }] }])
  io.rename("out/c\u{f4}te", "out/co\u{302}te")
  save_page("New")
  expect Fs.files.keys() == ["out/ash/order.txt"]
}

test "a link is never replaced, even one to a page" {
  save_page("Old")
  file_details.make_symlink("order.txt", "out/ash/latest.txt")
  expect save_page("New") fails ForeignFile { name: "ash/latest.txt" }
  expect io.read_text("out/ash/latest.txt").starts_with("Old")
}

test "what can't be read isn't taken for a page" {
  save_page("Old")
  Fs.write_file("out/ash/private/notes.txt", "mine")
  Fs.denied = [each("out/ash/private", "out/ash/private/notes.txt")]
  expect save_page("New") fails io.Error { reason: :denied, .. }
  expect Fs.files["out/ash/private/notes.txt"] == "mine".bytes
}

test "a file with the output folder's name is kept" {
  io.save("out", "mine")
  expect save_page("New") fails io.Error { reason: :not_folder, .. }
  expect io.read_text("out") == "mine"
}

// What a person may do in the output folder. `at` picks a byte of the page.
type Spot = ash_order | oak_order | ash_sheet | ash_copy | archived
type Offset = Int where 0 <= it <= 500

type Action =
  | duplicate(from: Spot, to: Spot)
  | move(from: Spot, to: Spot)
  | delete(Spot)
  | insert(Spot, at: Offset, byte: u8)
  | erase(Spot, at: Offset)

table path_of(spot: Spot) -> Str {
  :ash_order => "out/ash/order.txt"
  :oak_order => "out/oak/order.txt"
  :ash_sheet => "out/ash/field-hill.txt"
  :ash_copy  => "out/ash/order-2.txt"
  :archived  => "out/2026/ash/order.txt"
}

// The pages all read the same, so only its place tells one from a copy of another.
fn save_farms(text: Str) {
  order = File { name: "order.txt", text: text + page.footer }
  save("out", [
    Folder { name: "ash", files: [File { ..order, name: "field-hill.txt" }, order] },
    Folder { name: "oak", files: [order] },
  ])
}

fn Action.apply(self) {
  match self {
    :duplicate(from, to) | :move(from, to) => {
      bytes = copy (Fs.files.get(path_of(from)) else return)
      if self is :move(_, _) { _ = Fs.files.swap_remove(path_of(from)) }
      Fs.write_file(path_of(to), bytes)
    }
    :delete(spot) => _ = Fs.files.swap_remove(path_of(spot))
    :insert(spot, at, byte) => {
      var bytes = copy (Fs.files.get(path_of(spot)) else return)
      bytes.insert(at % (bytes.size + 1), byte)
      Fs.write_file(path_of(spot), bytes)
    }
    :erase(spot, at) => {
      var bytes = copy (Fs.files.get(path_of(spot)) else return)
      if not bytes.is_empty() { _ = bytes.remove(at % bytes.size) }
      Fs.write_file(path_of(spot), bytes)
    }
  }
}

test "the folder is replaced just when each file is as a run left it" (actions: List<Action>) {
  save_farms("Old\n")
  written = copy Fs.files
  for action in actions { action.apply() }

  before = copy Fs.files
  if before.all((path, bytes) => written.get(path) == bytes) {
    save_farms("New\n")
    expect Fs.files.size == 3 and Fs.files.all((_, bytes) => bytes.starts_with("New"))
  } else {
    expect save_farms("New\n") fails ForeignFile { .. }
    expect Fs.files == before
  }
}
