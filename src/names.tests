// Types names and headings in ways that a person would read as the same.
import ./spreadsheet { Mistakes }
import ./tables { Tables, pages_by_path }

const example = embed "../example/"

// Splits each file's lines at `separator`, and makes CSV of what `retype` returns for each cell.
fn retype_cells(files: [(Text, Text)], separator: Str, retype: fn(Str) -> Text) -> Tables {
  var retyped = Map<Text, Text>()
  for (name, text) in files {
    lines = text.lines().map(line => line.split_text(separator).map(retype).join(","))
    retyped[name] = lines.join("\n")
  }

  Tables.of_files(retyped)
}

// Returns the summary, and each page with its path.
fn pages_of(csv: Tables) -> List<Text> {
  built = csv.report()
  [built.summary] + pages_by_path(built).map((path, text) => "{path}:{text}")
}

// `inside` goes after a cell's first letter, and `end` after its last.
table Typing      | space: Str   | inside: Str | end: Str {
  plain           | " "          | ""          | ""
  doubled         | "  "         | ""          | " "
  no_break        | "\u{a0}"     | ""          | "\u{a0}"
  wide            | "\u{3000}"   | ""          | ""
  zero_width      | " \u{200b} " | ""          | " \u{200b}"
  soft_hyphen     | " "          | "\u{ad}"    | ""
  byte_order_mark | " "          | ""          | "\u{feff}"
}

data Style { typing: Typing, is_upper: Bool }
type Styles = List<Style> where it.size > 0

fn Style.retype(self, cell: Str) -> Text {
  if cell.is_empty() or not cell[0].is_letter() { return cell }

  rest = cell[1..].replace(" ", @typing.space)
  typed = "{cell[..1]}{@typing.inside}{rest}{@typing.end}"
  if @is_upper { typed.upper_ascii() } else { typed }
}

// The cells take the styles in turn.
fn example_in(styles: Styles) -> Tables {
  var turn = 0
  retype_cells(example.map(((name, bytes)) => (Text(name), bytes.utf8_lossy())), ",", cell => {
    style = styles[turn % styles.size]
    turn += 1
    style.retype(cell)
  })
}

// Returns the pages as just their letters, digits and marks.
fn as_read(csv: Tables) -> List<Text> {
  pages_of(csv).map(text => text.lower_ascii().bytes.filter(byte => byte is '!'..='~').utf8_lossy())
}

test "names that read the same give the same sheets and orders" (styles: Styles) {
  expect as_read(example_in(styles))
    == as_read(example_in([Style { typing: :plain, is_upper: false }]))
}

// Every kind of name, and every heading that the county chooses, has each of the three marks where
// there's a `#`. The cells are split at `|`.
const marked_tables: List<(Text, Text)> = [
  ("county.csv", "county|test_valid_months\nPine#|36"),
  ("products.csv", "product|for|bag_lb|N#|P#\nBlend#|P#|50|18|46\nUrea#|N#|50|46|"),
  (
    "advice.csv",
    "crop|nutrient|soil|from|rate\nCorn#|N#|||160\nCorn#|P#|Bray#|0|90\nCorn#|P#|Bray#|16|45",
  ),
  ("credits.csv", "source|unit|years_ago|N#|P#\nManure#|ton#|0|3|\nManure#|ton#|1|1|"),
  (
    "fields.csv",
    "farm|field|acres|crop|test_date|soil_Bray#|cap_N#|schedule\n"
      + "Ash#|Hill#|10|Corn#|2026-10-12|20|90|\nAsh#|Low#|5|Corn#|2026-10-12|9||\n"
      + "Ash#|Top#|7|Corn#|2026-10-12|9||Split#\nAsh#|End#|3|Corn#|2026-10-12|9||Once#",
  ),
  (
    "passes.csv",
    "schedule|pass|products|limit_N#\n"
      + "Split#|Early#|Blend#;Urea#|30\nOnce#|Late#||\nSplit#|Late#|Urea#|100",
  ),
  ("history.csv", "farm|field|year|source|amount\nAsh#|Hill#|2026|Manure#|10"),
]

// Each mark's styles, with the plain one first.
const apostrophes: List<Text> = ["'", "‘", "’"]
const quotes: List<Text> = ["\"", "“", "”"]
const dashes: List<Text> = ["-", "–", "—"]

type Pick = Int where 0 <= it <= 2
data Marks { apostrophe: Pick, quote: Pick, dash: Pick }
type MarksInTurn = List<Marks> where it.size > 0

const plain_marks = Marks { apostrophe: 0, quote: 0, dash: 0 }

fn Marks.typed(self) -> Text {
  "{apostrophes[@apostrophe]}s{dashes[@dash]}{quotes[@quote]}a"
}

// The cells that have a `#` take the marks in turn.
fn marked_in(files: [(Text, Text)], marks: MarksInTurn) -> Tables {
  var turn = 0
  retype_cells(files, "|", cell => {
    typed = cell.replace("#", marks[turn % marks.size].typed())
    if cell.has('#') { turn += 1 }
    "\"{typed.replace("\"", "\"\"")}\""
  })
}

fn straightened(text: Str) -> Text {
  var plain = Text(text)
  for styles in [apostrophes, quotes, dashes] {
    for style in styles { plain = plain.replace(style, styles[0]) }
  }

  plain
}

test "the style of a quote or a dash changes nothing else on any page" (marks: MarksInTurn) {
  expect pages_of(marked_in(marked_tables, marks)).map(page => straightened(page))
    == pages_of(marked_in(marked_tables, [plain_marks]))
}

test "a repeat is refused, whatever the style of its quotes and dashes" (marks: MarksInTurn) {
  (file, from, to, complaint) = each(
    ("products.csv", "Urea#", "Blend#", "is listed twice"),
    ("products.csv", "N#|P#", "N#|N#", "two columns have the same name"),
    ("advice.csv", "Bray#|16", "Bray#|0", "an earlier row already gives this rate"),
    ("credits.csv", "ton#|1", "ton#|0", "already has a row with years_ago 0"),
    ("fields.csv", "Low#", "Hill#", "has two fields named"),
    ("passes.csv", "Early#", "Late#", "has two passes named"),
  )
  repeated = marked_tables.map(((name, text)) => {
    (name, if name == file { text.replace(from, to) } else { text })
  })

  _ = pages_of(marked_in(repeated, marks)) catch Mistakes(found) {
    expect found.messages.size == 1
    expect found.messages[0].starts_with(file) and found.messages[0].contains(complaint)
    return
  }

  panic("the repeat was accepted")
}
