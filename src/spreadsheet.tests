// Returns each row's number, name and acres, or else the mistakes.
fn read_acres(bytes: [u8]) -> List<Text> {
  var found = List<Text>()
  {
    table = Table.parse("f.csv", bytes, ["name", "acres"])
    table.allow_only(["name", "acres"])
    table.each_row(row => found.push("{row.number} {row.text("name")} {row.figure("acres")}"))
  } catch e {
    return e.messages
  }

  found
}

test "a spreadsheet's marks, spaces, blank rows and notes are accepted" {
  text = "\u{feff} Name ,ACRES,Notes,\r\n\"Hill, east\", 1.5 ,\"two\nlines\",\r\n,,,\r\nLow,2,,\r\n"
  expect read_acres(text) == ["2 Hill, east 1.50", "4 Low 2.00"]
}

test "every invalid row is reported" {
  expect read_acres("name,acres,\n,1,\nok,1,\n\"a\nb\",1,\nc,1,stray\n") == [
    "f.csv, row 2: name is blank",
    "f.csv, row 4: name has a line break or a control character",
    "f.csv, row 5: a cell is in a column that has no heading",
  ]
}

test "a number is never rounded or guessed" {
  cell = each("-1", "1.005", "100000.01", "1,5", "ten", "9e99")
  expect read_acres("name,acres\na,\"{cell}\"\n") == [
    "f.csv, row 2: acres is \"{cell}\", but should be a number from 0 to 100000, with up to 2 decimals",
  ]
}

test "the columns have to be the expected ones" {
  expect read_acres("name\n") == ["f.csv: there is no \"acres\" column"]
  expect read_acres("name,acres,acre\n")
    == ["f.csv: the column \"acre\" isn't one of name, acres, notes"]
  expect read_acres("").size == 2
}

test "a damaged file is refused" {
  expect read_acres([0xff]) == ["f.csv: save this file as CSV UTF-8"]
  expect read_acres("name,acres\n\"a,1\n") == ["f.csv, line 2: a quote isn't closed"]
  expect read_acres("name,acres\na\n")
    == ["f.csv, line 2: a row has a different number of cells than the header"]
  expect read_acres("name,acres,Acres\n") == ["f.csv, line 1: two columns have the same name"]
}

test "a spreadsheet may leave several empty columns at the end" {
  expect read_acres("name,acres,,,\nLow,2,,,\n") == ["2 Low 2.00"]
  expect read_acres("name,acres,,,\nLow,2,,7,\n")
    == ["f.csv, row 2: a cell is in a column that has no heading"]
}

test "a cell without a heading is reported ahead of a swallowed row, whichever comes first" {
  text = each("name,acres,,notes\nLow,2,7,\"a,\nb\"", "name,acres,notes,\nLow,2,\"a,\nb\",7")
  expect read_acres(text) == ["f.csv, row 2: a cell is in a column that has no heading"]
}

type Place = Int where 0 <= it <= 2
type Stray = alone | before | after
data Quote { row: Place, column: Place, stray: Stray }

// Both of the columns that are read take any text, so no failure to read a number hides a loss.
test "wherever two stray quotes are, every row is read or the table is refused" (
  quotes: [Quote; 2],
  notes_at: Place,
  is_crlf: Bool,
) {
  var headings: List<Text> = ["farm", "field"], rows = List.filled(3, List.filled(3, Text("x")))
  headings.insert(notes_at, "notes")
  for quote in quotes {
    edit cell = rows[quote.row][quote.column]
    cell = match quote.stray {
      :alone => "\""
      :before => "\"{cell}"
      :after => "{cell}\""
    }
  }

  text = ([headings] + rows).map(row => row.join(",")).join(if is_crlf { "\r\n" } else { "\n" })
  var count = 0
  Table.parse("f.csv", text, []).each_row(row => {
    _ = (row.text("farm"), row.text("field"))
    count += 1
  }) catch _ {
    return
  }

  expect count == 3
}

table Piece | text: Str {
  word      | "wet"
  space     | " "
  comma     | ","
  quote     | "\"\""
  lf        | "\n"
  cr        | "\r"
}

test "a note is refused just when it has both a line break and a comma" (pieces: List<Piece>) {
  cells = each("a,1", ",")
  note = pieces.map(piece => Text(piece.text)).join("")
  found = read_acres("name,acres,NOTES\nz,1,\"two\nlines\"\n{cells},\"{note}\"\n,2,")
  refusal =
    "f.csv, row 3: notes has a line break and a comma, so a stray quote may have swallowed a row"
  later = "f.csv, row 4: name is blank"
  if pieces.has(:comma) and (pieces.has(:lf) or pieces.has(:cr)) {
    expect found == [refusal, later]
  } else {
    expect found == [later]
  }
}

test "a name with a comma may still end in a line break" {
  expect read_acres("name,acres,notes\n\"Hill, east\n\",1,") == ["2 Hill, east 1.00"]
}
