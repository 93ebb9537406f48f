// Types the example's names and headings in ways that a person would read as the same.
import ./county
import ./farms
import ./report
import ./samples { day }

const example = embed "../example/"

// `inside` goes after a cell's first letter, and `end` after its last.
table Typing      | space: Str   | inside: Str | end: Str {
  plain           | " "          | ""          | ""
  doubled         | "  "         | ""          | " "
  no_break        | "\u{a0}"     | ""          | "\u{a0}"
  wide            | "\u{3000}"   | ""          | ""
  zero_width      | " \u{200b} " | ""          | " \u{200b}"
  soft_hyphen     | " "          | "\u{ad}"    | ""
  byte_order_mark | " "          | ""          | "\u{feff}"
}

data Style { typing: Typing, is_upper: Bool }
type Styles = List<Style> where it.size > 0

fn Style.retype(self, cell: Str) -> Text {
  if cell.is_empty() or not cell[0].is_letter() { return cell }

  rest = cell[1..].replace(" ", @typing.space)
  typed = "{cell[..1]}{@typing.inside}{rest}{@typing.end}"
  if @is_upper { typed.upper_ascii() } else { typed }
}

// Returns each table by its file's name. The cells take the styles in turn.
fn example_in(styles: Styles) -> Map<Text, Text> {
  var tables = Map<Text, Text>(), turn = 0
  for (name, bytes) in example {
    var lines = List<Text>()
    for line in bytes.utf8_lossy().lines() {
      var cells = List<Text>()
      for cell in line.split(',') {
        cells.push(styles[turn % styles.size].retype(cell))
        turn += 1
      }

      lines.push(cells.join(","))
    }

    tables[name] = lines.join("\n")
  }

  tables
}

// Returns the summary, and each page with its path, as just their letters, digits and marks.
fn as_read(csv: Map<Text, Text>) -> List<Text> {
  tables =
    county.read(csv["county.csv"], csv["products.csv"], csv["advice.csv"], csv["credits.csv"])
  all_farms = farms.read(csv["fields.csv"], csv["history.csv"], tables, 2027)
  built = report.build(tables, all_farms, day("2027-03-15"))

  var texts: List<Text> = [built.summary]
  for folder in built.folders {
    for file in folder.files { texts.push("{folder.name}/{file.name}:{file.text}") }
  }

  texts.map(text => text.lower_ascii().bytes.filter(byte => byte is '!'..='~').utf8_lossy())
}

test "names that read the same give the same sheets and orders" (styles: Styles) {
  expect as_read(example_in(styles))
    == as_read(example_in([Style { typing: :plain, is_upper: false }]))
}
