const lists_sheet = """
  list,language,item,text,singular,plural,form,gender,m singular,f singular,m plural,f plural
  number,en,1,one,,,singular,,,,,
  number,en,2,two,,,Plural,,,,,
  animal,en,cat,cat,cat,cats,,,,,,
  animal,en,mouse,mouse,mouse,mice,,,,,,
  number,es,1,uno,,,singular,,un,una,,
  number,es,2,dos,,,plural,,,,dos,dos
  animal,es,cat,gato,gato,gatos,,m,,,,
  animal,es,cow,vaca,vaca,vacas,,f,,,,
  """

fn expand(text: Str, lists: WordLists, language: Str) -> List<Expansion> {
  Template.read(text, lists, language).expand()
}

fn texts(template: Str, language: Str = "en") -> List<Text> {
  expand(template, WordLists.read(lists_sheet), language).map(expansion => expansion.text)
}

expect expand("Hello!", WordLists {}, "en") == [Expansion { items: "", text: "Hello!" }]

test "a counting sentence has a clip for each number and animal" {
  expect expand(`I see {Number} {animal by number.form}.`, WordLists.read(lists_sheet), "en") == [
    Expansion { items: "animal=cat;number=1", text: "I see one cat." },
    Expansion { items: "animal=cat;number=2", text: "I see two cats." },
    Expansion { items: "animal=mouse;number=1", text: "I see one mouse." },
    Expansion { items: "animal=mouse;number=2", text: "I see two mice." },
  ]
}

test "a repeated variable is one item, unless it's tagged" {
  expect texts(`{animal}, {animal.plural}`) == ["cat, cats", "mouse, mice"]
  expect texts(`{number} {number#2}`) == ["one one", "one two", "two one", "two two"]
}

test "two slots can agree with each other, and by several facts" {
  expect texts(`{number by animal.gender number.form} {animal by number.form}`, "es")
    == ["un gato", "dos gatos", "una vaca", "dos vacas"]
}

test "a malformed slot is refused" {
  slot = each("", "a b", "a.", ".b", "a.b.c", "a by", "a by b", "a.b by c.d")
  expect parse(`{` + slot + `}`) fails bad_slot(slot)
  expect texts(`{animal`) fails Mistake { message: "a slot has no closing brace" }
}

test "a slot that can't be filled is refused" {
  expect texts(`{color}`) fails Mistake { message: `there's no list "color" in en` }
  expect texts(`{number.plural}`) fails Mistake {
    message: `the item "1" has nothing in a column "plural"`,
  }

  expect texts(`{animal by number.form}`) fails Mistake {
    message: `"number" comes after "by", but has no slot of its own`,
  }
}

table Slot      | written: Str {
  animal        | `{animal}`
  number        | `{number}`
  second_number | `{number#2}`
}

test "every choice of items appears exactly once" (slots: List<Slot>) {
  template = slots.map(slot => slot.written).join(" ")
  expansions = expand(template, WordLists.read(lists_sheet), "en")
  expect expansions.size == 2.pow(Set.of(slots).size)
  expect Set.of(expansions.map(expansion => expansion.text)).size == expansions.size
  expect Set.of(expansions.map(expansion => expansion.items)).size == expansions.size
}
