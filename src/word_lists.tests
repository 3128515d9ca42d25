import ./sheets { Invalid }

fn lists_of(rows: Str) -> WordLists { WordLists.read("list,language,item,text,Plural\n{rows}") }

test "each language has its own lists" {
  lists = lists_of("Animal,EN,cat,cat,cats\nanimal,es,cat,gato,gatos\nanimal,en,ox,ox,oxen")
  expect lists.find("animal", "en").map(item => item.cell("plural")) == ["cats", "oxen"]
  expect lists.find("animal", "es").map(item => item.cell("text")) == ["gato"]
  expect lists.find("animal", "fr") fails Mistake { message: `there's no list "animal" in fr` }
}

test "items that the map couldn't tell apart are refused" {
  expect lists_of("animal,en,cat,cat,\nanimal,en,cat,kitten,\nanimal,en,a;b,ox,") fails Invalid {
    problems: [
      `row 3: the item "cat" is already in row 2`,
      "row 4: an item's name can't have a semicolon",
    ],
  }
}

test "case counts in an item's name" {
  lists = lists_of("letter,en,a,small a,\nletter,en,A,big A,")
  expect lists.find("letter", "en").map(item => item.name) == ["a", "A"]
}
