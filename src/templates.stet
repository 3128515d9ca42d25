// Expands a text such as "I see {number} {animal by number.form}" into every text it stands for.
import unicode
import ./sheets { Mistake }
import ./word_lists { Item, WordLists }

pub data Expansion {
  items: Text,  // They're sorted by variable, so that word order doesn't change how the app asks.
  text: Text,
}

// A variable is a list's name, perhaps with a tag, as in "number#2". Slots with the same variable
// are filled by the same item.
type Part = literal(Text) | cell(CellName) | agreeing(variable: Text, choosers: List<CellName>)

data CellName { variable: Text, column: Text }

// An item for each variable.
type Choice { items: Map<Text, read Item> }

// Returns one expansion for each way to choose the variables' items. A plain text has just one.
pub fn expand(template: Str, lists: WordLists, language: Str) -> List<Expansion> {
  parts = parse(template)
  var choices: List<Choice> = [Choice { items: Map() }]
  for variable in variables_in(parts) {
    items = lists.find(variable.cut('#').0, language)
    var longer = List<Choice>()
    for choice in choices {
      for item in items {
        var extended = choice
        extended.items[variable] = item
        longer.push(extended)
      }
    }

    choices = longer
  }

  choices.map(choice => Expansion {
    items: choice.items.map((variable, item) => "{variable}={item.name}").join(";"),
    text: parts.map(part => choice.fill(part)).join(""),
  })
}

fn Choice.fill(self, part: Part) -> Text {
  match part {
    :literal(text) => text
    :cell(name) => @cell(name)
    :agreeing(variable, choosers) => {
      column = unicode.name_key(choosers.map(chooser => @cell(chooser)).join(" "))
      @cell(CellName { variable, column })
    }
  }
}

fn Choice.cell(self, name: CellName) -> Text {
  item = @items.get(name.variable) else fail Mistake {
    message: "\"{name.variable}\" comes after \"by\", but has no slot of its own",
  }

  item.cell(name.column)
}

fn variables_in(parts: [Part]) -> List<Text> {
  var variables = Set<Text>()
  for part in parts {
    match part {
      :literal(_) => {}
      :cell(CellName { variable, .. }) | :agreeing(variable, _) => _ = variables.add(variable)
    }
  }

  variables.keys().sorted()
}

fn parse(template: Str) -> List<Part> {
  var parts = List<Part>(), rest = template
  loop {
    (literal, opened) = rest.cut('{')
    parts.push(:literal(literal))
    from_slot = opened else return parts
    (slot, some(after_slot)) = from_slot.cut('}')
      else fail Mistake { message: "a slot has no closing brace" }
    part = parse_slot(unicode.name_key(slot)) else fail bad_slot(slot)
    parts.push(part)
    rest = after_slot
  }
}

fn bad_slot(slot: Str) -> Mistake {
  forms = `{list}, {list.column} or {list by other.column}`
  Mistake { message: "the slot \"{slot}\" isn't written as {forms}" }
}

fn parse_slot(slot: Str) -> Part? {
  words = unicode.words(slot)
  match words {
    [variable] if not variable.has('.') => :cell(CellName { variable, column: "text" })
    [name] => :cell(try parse_cell_name(name))
    [variable, "by", _, ..] if not variable.has('.') => {
      var choosers = List<CellName>()
      for word in words[2..] { choosers.push(try parse_cell_name(word)) }
      :agreeing(variable, choosers)
    }
    else => none
  }
}

fn parse_cell_name(word: Str) -> CellName? {
  [variable, column] = word.split('.').list() else return none
  if variable.is_empty() or column.is_empty() { return none }
  CellName { variable, column }
}
