fn sound_alike(first: Str, second: Str, language: Str = "en") -> Bool {
  Speech.read(first, language) == Speech.read(second, language)
}

expect Speech.read("Is [A|name] for [ a | /æ/ ]pple?", "en")
  == Speech { words: "is [a] for [a]pple ?", pronunciations: ["name", "/æ/"] }

expect Speech.read("Is  [A|name] for [ a | /æ/ ]pple?", "en").with_whole_marks()
  == "is [a|name] for [a|/æ/]pple ?"

test "an edit that can't be heard keeps the speech" {
  (first, second) = each(
    ("Well done!", "well   done."),
    ("Say “cat”… now", "Say cat, now"),
    ("Let’s go", "Let's\ngo"),
    ("Quoi\u{a0}?", "Quoi?"),
    ("Éléphant", "e\u{301}le\u{301}phant"),
    ("1, 2, 3", "1 2 3"),
    ("3.", "3"),
    ("It's 3.5.Then 4...", "It's 3.5, then 4"),
    (`6"Tall`, "6” tall"),
    ("[A|name]", "[a|name]."),
  )
  expect sound_alike(first, second)
}

test "an edit that may be heard changes the speech" {
  (first, second) = each(
    ("A cat.", "A cat?"),
    ("we're", "were"),
    ("c-a-t", "cat"),
    ("US", "us"),
    ("1.5", "1 5"),
    (".5", "5"),
    ("1,000", "1, 000"),
    ("-3", "3"),
    ("Say “6”", "Say 6"),
    ("2 + 2", "2 - 2"),
    ("papá", "papa"),
  )
  expect not sound_alike(first, second)
}

test "a letter's name is never its sound" {
  (first, second) = each(
    ("[a|name]", "[a|sound]"),
    ("[a|name]", "a"),
    ("[a|name]", "[b|name]"),
    ("[a|name] a", "a [a|name]"),
    ("[a|name] [a|sound]", "[a|sound] [a|name]"),
    ("[c|k]at", "[c|k] at"),
    ("[s|S]", "[s|s]"),
    ("A", "a"),
    ("/a/", "a"),
  )
  expect not sound_alike(first, second)
}

test "punctuation is spoken when it's marked" { expect not sound_alike("[!|name]", "[,|name]") }

test "a mark keeps the full stop after a digit" {
  expect not sound_alike("[3.|name]", "[3|name]")
  expect not sound_alike("[a|3.]", "[a|3]")
}

test "Turkish has two letters where English has I" {
  language = each("tr", "tr-tr", "az_az", "kk-latn", "tt")
  expect not sound_alike("[I|name]", "[i|name]", language)
  expect sound_alike("[I|name] İl", "[ı|name] il", language)
  expect sound_alike("[I|name]", "[i|name]", each("en", "es-mx", "english", "english (uk)"))
}

test "Turkish has both letters whatever the sheets call it" {
  language = each("turkish", "türkçe", "tur", "tr (turkey)")
  expect not sound_alike("[I|name]", "[i|name]", language)
  expect not sound_alike("Ilık", "ilık", language)
}

test "a final sigma has a name of its own" { expect not sound_alike("[ς|name]", "[σ|name]", "el") }

test "no two small letters sound alike, in any alphabet" {
  language = each("en", "tr", "greek")
  var letter_by_speech = Map<Speech, Char>()
  for code in 0..0x2_0000 {
    letter = Char.of(u32(code)) else continue
    if not unicode.is_lower(letter) or unicode.nfc("{letter}") != "{letter}" { continue }
    for text in ["[{letter}|name]", "{letter}a"] {
      expect letter_by_speech.get_or_insert(Speech.read(text, language), letter) == letter
    }
  }
}

test "in a language that isn't known, I is taken for neither i nor ı" (name: Text) {
  language = "{each("tur", "aze", "crh", "language ")}{name}"
  expect not sound_alike("[I|name]", "[{each("i", "ı")}|name]", language)
}

test "a malformed text is refused" {
  mark = each("[a]", "[a|", "a|b", "a]", "[|b]", "[a| ]", "[a|b|c]", "[[a|b]|c]", "[a|b]]")
  expect Speech.read(mark, "en") fails :bad_mark
  expect Speech.read(`{number} cats`, "en") fails :stray_brace
  expect Speech.read(each("", " … ", "?!"), "en") fails :no_words
}

type Pronunciation = name | sound
type Letter = a | b

fn spelled_out(letters: [(Letter, Pronunciation?)]) -> Text {
  var text = "Say"
  for (letter, mark) in letters {
    text.add(if mark is some(marked) { " [{letter}|{marked}]" } else { " {letter}" })
  }

  text
}

test "changing any one letter or mark changes the speech" (
  before: List<(Letter, Pronunciation?)>,
  first: (Letter, Pronunciation?),
  second: (Letter, Pronunciation?),
  after: List<(Letter, Pronunciation?)>,
) {
  expect sound_alike(spelled_out(before + [first] + after), spelled_out(before + [second] + after))
    == (first == second)
}

test "any text is refused, or keeps a pronunciation for each mark" (text: Text) {
  speech = Speech.read(text, "en") catch _ { return }
  expect speech.pronunciations.size == text.count("[")
  expect speech.pronunciations.size == speech.words.count("]")
}

const ignored = `.,!¡¿…—。、，！।،"“”„«»`

test "only the punctuation that NOTES.md names is ignored" {
  kept = `?？#$%&'()*+-/:;<=>@\^_~’‘–·×÷€`
  for sign in ignored.chars { expect sound_alike("one{sign} two", "one two") }
  for sign in kept.chars { expect not sound_alike("one{sign} two", "one two") }
  expect sound_alike("好吗？", "好吗?")
}

// What stands before or after a sign.
table Neighbor | before: Str | after: Str | is_digit: Bool {
  nothing      | ""          | ""         | false
  letter       | "a"         | "b"        | false
  digit        | "1"         | "5"        | true
  arabic_digit | "١"         | "٥"        | true
  wide_digit   | "１"        | "５"       | true
  spaced_digit | "1 "        | " 5"       | false
  marked_digit | "[1|one]"   | "[5|five]" | false
}

// Returns what a listener hears of a sign, given which of its sides have a digit.
table heard(sign: Char, follows_digit: Bool, precedes_digit: Bool, may_be_ordinal: Bool) -> Str {
  '.'        | _    | true | _    => "point"
  '.'        | true | _    | true => "th"
  ','        | true | true | _    => "thousand"
  '，'       | true | true | _    => "full-width separator"
  '،'        | true | true | _    => "Arabic separator"
  '—'        | true | true | _    => "to"
  '"' or '”' | true | _    | _    => "inches"
  _          | _    | _    | _    => ""
}

test "two signs sound alike exactly where a listener would hear the same" {
  (language, may_be_ordinal) = each(("en", false), ("de", true), ("english", true))
  (left, right) = (each(Neighbor.all), each(Neighbor.all))
  signs = " {ignored}"
  for first in signs.chars {
    for second in signs.chars {
      texts = [first, second].map(sign => "say {left.before}{sign}{right.after}")
      sounds =
        [first, second].map(sign => heard(sign, left.is_digit, right.is_digit, may_be_ordinal))
      expect sound_alike(texts[0], texts[1], language) == (sounds[0] == sounds[1])
    }
  }
}

test "any run of full stops sounds like an ellipsis, whatever is around it" {
  language = each("en", "de")
  (left, right) = (each(Neighbor.all), each(Neighbor.all))
  dots = ".".repeat(each(2..=5))
  expect sound_alike(
    "say {left.before}{dots}{right.after}",
    "say {left.before}…{right.after}",
    language,
  )
  expect not sound_alike("[1{dots}5|range]", "[1…5|range]", language)
}

// What stands after a ' or a ).
table Sequel  | text: Str   | ends_word: Bool {
  nothing     | ""          | true
  next_word   | " now"      | true
  full_stop   | "."         | true
  dash        | "—now"      | true
  question    | "?Yes"      | true
  bracket     | ")"         | true
  semicolon   | "; now"     | true
  spaced_mark | " [a|name]" | true
  letters     | "tis"       | false
  digits      | "90s"       | false
  fraction    | ".5"        | false
  ending      | "-ing'"     | false
  symbol      | "+'"        | false
  mark        | "[a|name]"  | false
}

test "ignored signs are nothing before a ' or ) that ends a word, and a space before any other" {
  (start, closer, sequel) =
    (each("say (hi", "say '[a|name]"), each("'", "’", ")"), each(Sequel.all))
  plain = "{start}{if sequel.ends_word { "" } else { " " }}{closer}{sequel.text}"
  for first in ignored.chars {
    expect sound_alike("{start}{first}{closer}{sequel.text}", plain)
    for second in ignored.chars {
      expect sound_alike("{start}{first}{second}{closer}{sequel.text}", plain)
    }
  }
}

test "a gap that no ignored sign made stays in the words, and so does one before an opening quote" {
  (text, words) = each(
    ("(bravo )", "(bravo )"),
    ("(bravo !)", "(bravo )"),
    ("(bravo! )", "(bravo )"),
    ("(ready?!)", "(ready ? )"),
    (`(6")`, `(6" )`),
    ("hi!; bye", "hi ; bye"),
    ("di,'¡hola", "di ' hola"),
  )
  expect Speech.read(text, "en").words == words
}

test "of all the codes, just five ignore the full stop after a number" {
  ending = each("", "-mx", "_br")
  letters = "abcdefghijklmnopqrstuvwxyz".char_list()
  codes = letters.flat_map(first => letters.map(second => "{first}{second}"))
  expect codes.filter(code => sound_alike("3.", "3!", code + ending))
    == ["en", "es", "fr", "it", "pt"]
  expect codes.all(code => not sound_alike("3.", "3!", "{code}t{ending}"))
}

type Word = a | an | cat | cats | ca | t
type Pause = space | comma | full_stop

fn sentence(words: [(Word, Pause)]) -> Text {
  var text = "Say "
  for (word, pause) in words {
    text.add(
      word.name + match pause {
        :space => " "
        :comma => ","
        :full_stop => ". "
      }
    )
  }

  text
}

test "texts sound alike only if they have the same words in the same order" (
  start: List<(Word, Pause)>,
  first: List<(Word, Pause)>,
  second: List<(Word, Pause)>,
) {
  expect sound_alike(sentence(start + first), sentence(start + second))
    == (first.map(said => said.0) == second.map(said => said.0))
}
