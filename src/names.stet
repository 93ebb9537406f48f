// Decides when two names in the tables stand for the same thing.
import unicode

// Names have the same key if they differ only in case, spacing or invisible characters, none of
// which stand out in a spreadsheet.
pub fn name_key(name: Str) -> Text {
  var visible = ""
  for c in name.chars {
    if not unicode.is_default_ignorable(c) { visible.push_char(c) }
  }

  unicode.name_key(unicode.words(visible).join(" "))
}

expect name_key("Alder\u{a0} Creek\u{200b}") == name_key("alder creek")
expect name_key("Field 1 2") != name_key("Field 12")
expect name_key("A-1") != name_key("A 1")
