// Decides when two names in the tables stand for the same thing.
import unicode

// Names have the same key if they differ only in case, spacing, invisible characters or the style
// of their quotes and dashes, none of which stand out in a spreadsheet.
pub fn name_key(name: Str) -> Text {
  var visible = ""
  for c in name.chars {
    if not unicode.is_default_ignorable(c) { visible.push_char(as_typed(c)) }
  }

  unicode.name_key(unicode.words(visible).join(" "))
}

// A spreadsheet curls quotes and lengthens dashes as they're typed.
table as_typed(c: Char) -> Char {
  '‘' or '’' => '\''
  '“' or '”' => '"'
  '–' or '—' => '-'
  else       => c
}

expect name_key("Alder\u{a0} Creek\u{200b}") == name_key("alder creek")
expect name_key("Field 1 2") != name_key("Field 12")
expect name_key("A-1") != name_key("A 1")
expect name_key("O’Brien") != name_key("OBrien")
expect name_key("Row 6’") != name_key("Row 6”")
