fn texts_in(sheet: Str) -> List<Text> {
  var texts = List<Text>()
  each_row(sheet, ["id", "text"], row => texts.push(row.required("text")))
  texts
}

test "a sheet is read however a spreadsheet saved it" {
  sheet = each(
    "id,text\n1,\"[a|x], [b|y]\"\n",
    "\u{feff} Text ;ID;Notes\r\n [a|x], [b|y] ;1;fine\r\n;;\r\n",
    "id;text;notes, dates, fees, etc.\n1;[a|x], [b|y];",
    "id;text;\"studio\nnotes\"\n1;[a|x], [b|y];",
    "\u{feff}\nid;text\n1;[a|x], [b|y]",
    "id\t, \ttext\n1\t\t[a|x], [b|y]",
    "\nid\ttext\n\n1\t[a|x], [b|y]",
  )
  expect texts_in(sheet) == ["[a|x], [b|y]"]
}

table Sign   | text: Str {
  comma      | ", "
  semicolon  | ";"
  tab        | "\t"
  bar        | "|"
  quote      | `"`
  line_break | "\n"
  word       | "notes"
}

test "another column's heading doesn't change how a sheet is read" (signs: List<Sign>) {
  separator: csv.Separator = each(',', ';', '\t', '|')
  at = each(0..=2)
  var header: List<Text> = ["id", "text"], row: List<Text> = ["1", "[a|x], [b|y]"], sheet = ""
  header.insert(at, signs.map(sign => sign.text).join(""))
  row.insert(at, "")
  for cells in [header, row] { csv.add_exact_row(edit sheet, cells, separator) }
  expect texts_in(sheet) == ["[a|x], [b|y]"]
}

expect texts_in("id,text\n1,'-ing\n2,'Tis\n") == ["-ing", "'Tis"]
expect texts_in("id,text\n1,'-ing' is\n2,''-ing' is\n") == ["-ing' is", "'-ing' is"]
expect texts_in("id,text\n").is_empty()
expect texts_in("id,txet\n") fails Invalid { problems: [`the header has no "text" column`] }

test "every bad row is reported, by the number that a spreadsheet shows" {
  expect texts_in("id,text\n1,\"two\nlines\"\n2,\n3,ok\n4, \n5,\"oops") fails Invalid {
    problems: [
      "row 3: the text is blank",
      "row 5: the text is blank",
      "line 7: a quote isn't closed",
    ],
  }
}

type Word = well | done | sam
type Commas = Int where 0 <= it <= 3

test "a text that's typed without quotes is read whole or refused" (
  first: Word,
  others: List<Word>,
  later_columns: Commas,
  closing_commas: Commas,
) {
  text = ([first] + others).map(word => word.name).join(", ")
  sheet = "id,text{",".repeat(later_columns)}\n1,{text}{",".repeat(closing_commas)}"
  if others.is_empty() and later_columns == closing_commas {
    expect texts_in(sheet) == [text]
  } else {
    expect texts_in(sheet) fails Invalid { .. }
  }
}

test "a note that opens with a space is refused, with advice that fits a quoted text" {
  expect texts_in("id,text,notes\n1,\"Well done, Sam!\", smile here") fails Invalid {
    problems: [
      "row 2: the cell after the text opens with a space: quotes only help if that cell is the rest of the text, so put both in one pair if it is, or else drop that space",
    ],
  }
}

test "spaces that only pad a cell aren't taken for a stray comma" {
  row = each("1, Hi, fine", "1,Hi, ", "1,Hi ,fine ")
  expect texts_in("id,text,notes\n{row}") == ["Hi"]
}
