// What a written text sounds like: its spoken words and its marked pronunciations.
import unicode

// Two texts are said the same way if they have equal Speech.
pub data Speech {
  words: Text,                 // Brackets show which parts are marked, as in "this is [a]".
  pronunciations: List<Text>,  // There's one for each pair of brackets, in order.
}

pub table SpeechError | message: Str {
  bad_mark            | "a pronunciation is marked as [spelling|pronunciation], as in [a|sound]"
  stray_brace         | "braces belong only around a slot in the script's text"
  no_words            | "there are no words to say"
}

// Whether these are the pronunciations that are written in a text, in order. There's one for each
// "[", and it's what stands between the next bar and the next "]".
pub spec fn has_marks(text: Str, pronunciations: [Text]) -> Bool {
  pieces = text.bytes.parts('[')
  pronunciations.size == pieces.size - 1
    and every at, pronunciation in pronunciations { is_marked(pieces[at + 1], pronunciation) }
}

spec fn is_marked(piece: [u8], pronunciation: Str) -> Bool {
  piece.cut(']').0.cut('|').1 is some(written)
    and is_utf8(written)
    and pronunciation == unicode.trim(written)
}

// Reads a text such as "This is [A|name]." The language is a code in lower case.
pub fn Speech.read(written: Str, language: Str) -> Speech {
  claim if succeeds { has_marks(unicode.nfc(written), result.pronunciations) }

  if written.has('{') or written.has('}') { fail SpeechError.stray_brace }

  text = unicode.nfc(written)
  var bracketed = "", pronunciations = List<Text>()
  pieces = text.split('[').list()
  for index, piece in pieces {
    invariant pronunciations.size == max(index - 1, 0)

    var plain = piece
    if index > 0 {
      (mark, some(after_mark)) = piece.cut(']') else fail SpeechError.bad_mark
      (spelling, pronunciation) = read_mark(mark) else fail SpeechError.bad_mark
      bracketed.add("[{small_letters(spelling, language)}]")
      pronunciations.push(pronunciation)
      plain = after_mark
    }

    if plain.has(']') or plain.has('|') { fail SpeechError.bad_mark }
    bracketed.add(without_pauses(plain, language, precedes_mark: index < pieces.size - 1))
  }

  words = unicode.words(bracketed).map(word => without_opening_capital(word, language))
  if words.all(word => word == "?") { fail SpeechError.no_words }

  Speech { words: words.join(" "), pronunciations }
}

// The words with each pronunciation back in its mark, as in "this is [a|name]".
pub fn Speech.with_whole_marks(self) -> Text {
  var whole = ""
  for index, piece in @words.split(']').list() {
    if index > 0 { whole.add("|{@pronunciations[index - 1]}]") }
    whole.add(piece)
  }

  whole
}

// A pronunciation keeps its case, since notations such as X-SAMPA use it to tell sounds apart.
fn read_mark(mark: Str) -> (Str, Str)? {
  claim if result is some((_, pronunciation)) {
    mark.bytes.cut('|').1 is some(written)
      and is_utf8(written)
      and pronunciation == unicode.trim(written)
  }

  [spelling, pronunciation] = mark.split('|').map(half => unicode.trim(half)) else return none
  if spelling.is_empty() or pronunciation.is_empty() { return none }
  (spelling, pronunciation)
}

// Turns unspoken punctuation into spaces, except that 'Hello!' becomes 'Hello'.
fn without_pauses(text: Str, language: Str, precedes_mark: Bool) -> Text {
  chars = text.char_list()
  var spaced = "", follows_pause = false
  for at, char in chars {
    if is_ignored(chars, at, language) {
      follows_pause = true
      continue
    }

    if follows_pause and not closes_word(chars, at, language, precedes_mark) { spaced.push(' ') }
    follows_pause = false
    match char {
      '"' | '”' => spaced.add(`" `)  // An inch mark ends the word.
      '?' | '？' => spaced.add(" ? ")
      '’' => spaced.push('\'')
      else => spaced.push_char(char)
    }
  }

  if follows_pause { spaced.push(' ') }
  spaced
}

// Any sign that isn't named here counts, as it may change what's said: "c-a-t", "/a/", "2 + 2",
// "6 : 2", or the semicolon that ends a Greek question.
fn is_ignored(chars: [Char], at: Size, language: Str) -> Bool {
  (before, after) = (chars.get(at - 1), chars.get(at + 1))
  follows_digit = before is some(previous) and unicode.is_digit(previous)
  precedes_digit = after is some(next) and unicode.is_digit(next)
  match chars[at] {
    '.' if before == '.' or after == '.' => true  // It's part of an ellipsis.
    '.' => not (precedes_digit or (follows_digit and may_dot_ordinals(language)))
    ',' | '，' | '،' => not (follows_digit and precedes_digit)
    '—' => not (follows_digit and precedes_digit)  // "1—5" is "one to five".
    '"' | '”' => not follows_digit                 // 6" is "six inches".
    '!' | '¡' | '¿' | '…' | '。' | '、' | '！' | '।' | '“' | '„' | '«' | '»' => true
    else => false
  }
}

// Whether there's a ' or a ) here, with nothing but punctuation after it in its word.
fn closes_word(chars: [Char], at: Size, language: Str, precedes_mark: Bool) -> Bool {
  if chars[at] is not '\'' | '’' | ')' { return false }
  if chars[at..] is ['\'', '¡' | '¿', ..] { return false }  // This quote opens '¡Hola!'.

  for later in at + 1..chars.size {
    next = chars[later]
    if next.is_space() or next is '?' | '？' or is_ignored(chars, later, language) { return true }
    if not unicode.category(next).label.starts_with("P") { return false }
  }

  not precedes_mark
}

// In German, "3." is "third". So it may be in any language but these.
fn may_dot_ordinals(language: Str) -> Bool {
  code_of(language) is not "en" | "es" | "fr" | "it" | "pt"
}

// Drops the region from a language such as "es-mx".
fn code_of(language: Str) -> Str { language.cut('-').0.cut('_').0 }

// "Cat" is said like "cat", but "US" isn't "us", and a lone "A" may not be "a".
fn without_opening_capital(word: Str, language: Str) -> Text {
  [first, second, ..] = word.char_list() else return word
  if not unicode.is_lower(second) { return word }
  "{small_letter(first, language)}{word[first.utf8_size()..]}"
}

fn small_letters(text: Str, language: Str) -> Text {
  var small = ""
  for letter in text.chars { small.push_char(small_letter(letter, language)) }
  small
}

fn small_letter(letter: Char, language: Str) -> Char {
  if letter == 'I' { small_i(language) else letter } else { unicode.lower_char(letter) }
}

// I is the capital of ı in Turkish and its relatives, and of i elsewhere. Returns none if the
// language isn't known, since the sheets may call Turkish anything.
fn small_i(language: Str) -> Char? {
  code = code_of(language)
  if code is "tr" | "az" | "kk" | "tt" { return 'ı' }
  if code.size == 2 or code.starts_with("english") { 'i' } else { none }
}
