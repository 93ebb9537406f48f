// The plain-text layout that the sheets and the orders share.
import unicode
import unicode/wrapping

const width = 76

pub const footer = "Written by fertilizer-sheets. The next run replaces this file.\n"

pub type Page { body: Text }

// `facts` are labeled lines for the top of the page.
pub fn Page.new(title: Str, facts: [List<Text>]) -> Page {
  Page { body: "{title}\n{"=".repeat(width)}\n{unicode.format_table(facts, [])}" }
}

pub fn Page.heading(edit self, heading: Str) { @body.add("\n{heading}\n") }

// Adds indented text, wrapped to the page's width.
pub fn Page.say(edit self, text: Str, indent: Int = 2) {
  for line in wrapping.at_spaces(
    text,
    F64(width - indent),
    word => F64(unicode.display_width(word)),
  ) {
    @body.add("{" ".repeat(indent)}{line}\n")
  }
}

// Adds a table with labels in its first column, and numbers in the rest.
pub fn Page.table(edit self, rows: [List<Text>]) {
  alignments = List.filled_by(rows[0].size, column => {
    if column == 0 { unicode.Align.left } else { unicode.Align.right }
  })

  for line in unicode.format_table(rows, alignments).lines() { @body.add("  {line}\n") }
}

pub fn Page.finish(self) -> Text { "{@body}\n{"-".repeat(width)}\n{footer}" }
