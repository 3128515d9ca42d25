import ./clips { Wording }
import ./test_helpers/codes

fn code_for(character: Str, language: Str, delivery: Str, text: Str) -> Text {
  code_of(Wording { character, language, delivery, text }.clip())
}

test "a code is the hash of what's compared" {
  expect code_for("Fox", "en", "slow", "Is it [A|name]?") == codes.letter_name
  expect code_for("Owl", "en", "warm", "Well done!") == codes.well_done
  expect code_for("OWL", "EN", "Warm", "Well,  done") == codes.well_done
  expect code_for("Owl", "en", "", "Hello!") == codes.hello
}

// These could be mistaken for each other once they're joined, or written into a mark.
table Name  | text: Str {
  a         | "a"
  two_lines | "a\na"
  with_n    | "aNa"
  three     | "a\na\na"
  open_mark | "a\n[a|a"
}

table Words    | text: Str {
  plain        | "a"
  marked       | "[a|a]"
  capital      | "[a|A]"
  one_space    | "[a|a a]"
  two_spaces   | "[a|a  a]"
  broken_mark  | "[a|a\na]"
  first_marked | "[a|a] a"
  last_marked  | "a [a|a]"
  both         | "[a|a] [a|b]"
  swapped      | "[a|b] [a|a]"
}

test "different clips have different codes, wherever their line breaks and marks are" {
  var seen = Set<Text>()
  for character in Name.all {
    for language in Name.all {
      for delivery in Name.all {
        for words in Words.all {
          expect seen.add(code_for(character.text, language.text, delivery.text, words.text))
        }
      }
    }
  }
}

// This test and the next spell out `codes.letter_name`, to show where each path differs.
test "a tag is read from the end of a path" {
  path = each(
    "ann-e3b7e73f5933819a-12.wav",
    "day-2/ANN-E3B7E73F5933819A-12.WAV",
    "e3b7e73f5933819a-12.wav",
    "éfacee3b7e73f5933819a-0012.wav",
    "e3b7e73f5933819a-12.mp3",
    "v1.2/ann.lee-e3b7e73f5933819a-12.M4A",
    "e3b7e73f5933819a-12.3",
  )
  expect Tag.of(path) == Tag { code: codes.letter_name, number: Nat.from_u64(12) }
}

test "a path that doesn't end in a code, a number and an extension has no tag" {
  path = each(
    "e3b7e73f5933819a.wav",
    "e3b7e73f5933819a-.wav",
    "e3b7e73f5933819a-+1.wav",
    "e3b7e73f5933819a-1 copy.wav",
    "e3b7e73f5933819a-1",
    "e3b7e73f5933819a-1.",
    "e3b7e73f5933819a-1.wav.bak",
    "e3b7e73f5933819a-1.2.wav",
    "e3b7e73f5933819a-1.wav~",
    "e3b7e73f5933819a-1.wáv",
    "e3b7e73f5933819a-1.wav/a",
    "e3b7e73f5933819a-1.wav/a.wav",
    "3b7e73f5933819a-1.wav",
    "é3b7e73f5933819a-1.wav",
    "ann-g3b7e73f5933819a-1.wav",
  )
  expect Tag.of(path) is none
}

test "a name reads back as its tag, whoever the actor is and however large the number" (
  actor: Text,
  hash: u64,
  number: List<u8>,
) {
  tag = Tag { code: codec.hex(hash.be_bytes()), number: Nat.from_bytes(number) }
  expect Tag.of(tag.file_name(actor)) == tag
}
