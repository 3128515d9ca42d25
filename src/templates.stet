// Expands a text such as "I see {number} {animal by number.form}" into every text it stands for.
import unicode
import ./sheets { Mistake }
import ./word_lists { Item, WordLists }

pub data Expansion {
  items: Text,  // They're sorted by variable, so that word order doesn't change how the app asks.
  text: Text,
}

// A variable is a list's name, perhaps with a tag, as in "number#2". Slots with the same variable
// are filled by the same item.
type Part = literal(Text) | cell(CellName) | agreeing(variable: Text, choosers: List<CellName>)

data CellName { variable: Text, column: Text }

// An item for each variable.
type Choice { items: Map<Text, read Item> }

data Variable { name: Text, items: [Item] }

pub type Template { parts: List<Part>, variables: List<Variable> }

pub fn Template.read(text: Str, lists: WordLists, language: Str) -> Template {
  from lists

  parts = parse(text)
  var variables = List<Variable>()
  for name in variables_in(parts) {
    variables.push(Variable { items: lists.find(name.cut('#').0, language), name })
  }

  Template { parts, variables }
}

spec fn ways_to_choose(variables: [Variable]) -> Int {
  last = variables.last() else return 1
  ways_to_choose(variables[..variables.size - 1]) * last.items.size
}

// Counts the expansions without making them, or returns none if there are more than `limit`.
pub fn Template.count_up_to(self, limit: Size) -> Size? {
  claim if result is some(count) { count == ways_to_choose(@variables) and count <= limit }

  var count = 1
  for variable in @variables {
    // No list is empty, so a count that overflows is past any limit.
    count = try count.checked_mul(variable.items.size)
  }

  if count <= limit { count } else { none }
}

// Returns one expansion for each way to choose the variables' items. A plain text has just one.
pub fn Template.expand(self) -> List<Expansion> {
  claim if succeeds { result.size == ways_to_choose(@variables) }

  var choices: List<Choice> = [Choice { items: Map() }]
  for at, variable in @variables {
    invariant choices.size == ways_to_choose(@variables[..at])

    var longer = List<Choice>()
    for choices_done, choice in choices {
      invariant longer.size == choices_done * variable.items.size

      for item in variable.items {
        var extended = choice
        extended.items[variable.name] = item
        longer.push(extended)
      }
    }

    choices = longer
  }

  choices.map(choice => Expansion {
    items: choice.items.map((variable, item) => "{variable}={item.name}").join(";"),
    text: @parts.map(part => choice.fill(part)).join(""),
  })
}

fn Choice.fill(self, part: Part) -> Text {
  match part {
    :literal(text) => text
    :cell(name) => @cell(name)
    :agreeing(variable, choosers) => {
      column = unicode.name_key(choosers.map(chooser => @cell(chooser)).join(" "))
      @cell(CellName { variable, column })
    }
  }
}

fn Choice.cell(self, name: CellName) -> Text {
  item = @items.get(name.variable) else fail Mistake {
    message: "\"{name.variable}\" comes after \"by\", but has no slot of its own",
  }

  item.cell(name.column)
}

fn variables_in(parts: [Part]) -> List<Text> {
  var variables = Set<Text>()
  for part in parts {
    match part {
      :literal(_) => {}
      :cell(CellName { variable, .. }) | :agreeing(variable, _) => _ = variables.add(variable)
    }
  }

  variables.keys().sorted()
}

fn parse(template: Str) -> List<Part> {
  var parts = List<Part>(), rest = template
  loop {
    (literal, opened) = rest.cut('{')
    parts.push(:literal(literal))
    from_slot = opened else return parts
    (slot, some(after_slot)) = from_slot.cut('}')
      else fail Mistake { message: "a slot has no closing brace" }
    part = parse_slot(unicode.name_key(slot)) else fail bad_slot(slot)
    parts.push(part)
    rest = after_slot
  }
}

fn bad_slot(slot: Str) -> Mistake {
  forms = `{list}, {list.column} or {list by other.column}`
  Mistake { message: "the slot \"{slot}\" isn't written as {forms}" }
}

fn parse_slot(slot: Str) -> Part? {
  words = unicode.words(slot)
  match words {
    [variable] if not variable.has('.') => :cell(CellName { variable, column: "text" })
    [name] => :cell(try parse_cell_name(name))
    [variable, "by", _, ..] if not variable.has('.') => {
      var choosers = List<CellName>()
      for word in words[2..] { choosers.push(try parse_cell_name(word)) }
      :agreeing(variable, choosers)
    }
    else => none
  }
}

fn parse_cell_name(word: Str) -> CellName? {
  [variable, column] = word.split('.').list() else return none
  if variable.is_empty() or column.is_empty() { return none }
  CellName { variable, column }
}
