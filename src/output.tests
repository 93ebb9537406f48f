import file_details
import system { FakeDisk }
import unix
import ./report { File }

with Fs, Disk, FileInfo, FileControl = FakeDisk.new(), Process = unix.FakeProcess.new()

fn save_page(text: Str) {
  save("out", [
    Folder { name: "ash", files: [File { name: "order.txt", text: text + page.footer }] },
  ])
}

test "a file isn't taken for a page because it looks a little like one" {
  (name, text) = each(
    ("order.bak", "Old" + page.footer),
    ("order.txt.bak", "Old" + page.footer),
    ("notes.txt", page.footer + "Ask about lime."),
    ("empty.txt", Text("")),
    ("my.DS_Store", Text("mine")),
    (".hidden", Text("mine")),
    (".git/HEAD", Text("mine")),
  )
  save_page("Old")
  io.make_folders("out/ash/.git")
  Fs.write_file("out/ash/{name}", text)
  expect save_page("New") fails ForeignFile { .. }
  expect Fs.files["out/ash/{name}"] == text.bytes
  expect io.read_text("out/ash/order.txt").starts_with("Old")
}

test "a link is never replaced, even one to a page" {
  save_page("Old")
  file_details.make_symlink("order.txt", "out/ash/latest.txt")
  expect save_page("New") fails ForeignFile { name: "ash/latest.txt" }
  expect io.read_text("out/ash/latest.txt").starts_with("Old")
}

test "what can't be read isn't taken for a page" {
  save_page("Old")
  Fs.write_file("out/ash/private/notes.txt", "mine")
  Fs.denied = [each("out/ash/private", "out/ash/private/notes.txt")]
  expect save_page("New") fails io.Error { reason: :denied, .. }
  expect Fs.files["out/ash/private/notes.txt"] == "mine".bytes
}

test "a file with the output folder's name is kept" {
  io.save("out", "mine")
  expect save_page("New") fails io.Error { reason: :not_folder, .. }
  expect io.read_text("out") == "mine"
}
