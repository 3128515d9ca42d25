// The lists of numbers, animals and so on that fill the slots in templates.
import unicode
import ./sheets { Mistake }

// An item's name is the same in every language. Its cells are its text, its other forms, such as a
// plural, and the facts that choose another item's form, such as its gender.
pub data Item { name: Text, cells: Map<Text, Text> }

data ListId { list: Text, language: Text }

pub data WordLists { items: Map<ListId, List<Item>> = Map() }

pub fn WordLists.read(text: Str) -> WordLists {
  var items = Map<ListId, List<Item>>(), row_of_item = Map<(ListId, Text), Int>()
  sheets.each_row(text, ["list", "language", "item", "text"], row => {
    id = ListId {
      list: unicode.name_key(row.required("list")),
      language: unicode.name_key(row.required("language")),
    }

    // The map puts semicolons between the items that fill a template.
    name = row.required("item")
    if name.has(';') {
      fail Mistake { message: "an item's name can't have a semicolon" }
    }

    first_row = row_of_item.get_or_insert((id, name), row.number)
    if first_row != row.number {
      fail Mistake { message: "the item \"{name}\" is already in row {first_row}" }
    }

    items.get_or_insert(id, []).push(Item { name, cells: row.cells })
  })

  WordLists { items }
}

// Both names are in lower case. A list that's found is never empty.
pub fn WordLists.find(self, list: Str, language: Str) -> [Item] {
  from self

  @items.get(ListId { list, language })
    else fail Mistake { message: "there's no list \"{list}\" in {language}" }
}

// A blank cell never falls back to another, or an actor would be asked to say "two mouse".
pub fn Item.cell(self, column: Str) -> Text {
  @cells.get(column)
    else fail Mistake { message: "the item \"{@name}\" has nothing in a column \"{column}\"" }
}
