// A slow model of the whole command. It's written from the spec, and uses none of the program's
// code: what each text sounds like, and what each template expands to, is written out by hand.

pub const cast_sheet = """
  character,language,actor
  Owl,en,Ann
  Owl,tr,Bo
  Cat,en,Cy
  Fox,en,Bo
  Fox,tr,ANN
  Hen,en,Ann
  """

pub const actors: List<Text> = ["Ann", "Bo", "Cy"]

pub const lists_sheet = """
  list,language,item,text,plural,form
  letter,en,a,a,,
  letter,tr,big,I,,
  letter,en,small,i,,
  letter,en,big,I,,
  letter,tr,small,i,,
  number,en,1,one,,text
  number,en,2,two,,plural
  number,tr,1,bir,,text
  number,tr,2,iki,,text
  animal,en,cow,cow,cows,
  animal,en,cat,cat,cats,
  animal,tr,cat,kedi,kediler,
  """

// Two voices are the same if they have the same rank, which is also their order on a list.
table Voice   | character: Str | language: Str | delivery: Str | rank: Int | actor: Str {
  owl         | "Owl"          | "en"          | ""            | 3         | "Ann"
  retyped_owl | "OWL"          | "EN"          | ""            | 3         | "Ann"
  slow_owl    | "Owl"          | "en"          | "slow"        | 4         | "Ann"
  slow_hen    | "hen"          | "en"          | "Slow"        | 2         | "Ann"
  fox         | "Fox"          | "en"          | ""            | 1         | "Bo"
  turkish_owl | "Owl"          | "tr"          | ""            | 6         | "Bo"
  turkish_fox | "Fox"          | "TR"          | ""            | 5         | "Ann"
}

fn Voice.is_turkish(self) -> Bool { self is :turkish_owl | :turkish_fox }

// Two phrases sound the same in a language if they have the same number there.
table Phrase    | written: Str      | in_english: Int | in_turkish: Int {
  a_name        | "Say [a|name]"    | 1               | 1
  retyped       | "say,  [A|name]!" | 1               | 1
  a_sound       | "Say [a|sound]"   | 2               | 2
  unmarked      | "Say a"           | 3               | 3
  other_words   | "Find [a|name]"   | 4               | 4
  small_i_name  | "Say [i|name]"    | 5               | 5
  big_i_name    | "Say [I|name]"    | 5               | 6
  small_i_sound | "Say [i|sound]"   | 7               | 7
  big_i_sound   | "Say [I|sound]"   | 7               | 8
  one_cat       | "one cat"         | 9               | 9
  two_cats      | "two cats"        | 10              | 10
  one_cow       | "one cow"         | 11              | 11
  two_cows      | "two cows"        | 12              | 12
  bir_kedi      | "bir kedi"        | 13              | 13
  iki_kedi      | "iki kedi"        | 14              | 14
  six           | "Say 6"           | 15              | 15
  inches        | `Say 6"`          | 16              | 16
  curly_inches  | "Say 6”"          | 16              | 16
  range         | "Say 1—5"         | 17              | 17
  pair          | "Say 1, 5"        | 18              | 18
  dashed_pair   | "Say 1 — 5"       | 18              | 18
  six_stop      | "Say 6."          | 15              | 19
  point_six     | "Say .6"          | 20              | 20
}

type Wording = plain(Phrase) | letter_names | letter_sounds | counting

fn Wording.written(self) -> Str {
  match self {
    :plain(phrase) => phrase.written
    :letter_names => `Say [{letter}|name]`
    :letter_sounds => `Say [{letter}|sound]`
    :counting => `{number} {animal by number.form}`
  }
}

// Returns the items and the phrase of each way to fill it in.
fn Wording.fillings(self, is_turkish: Bool) -> List<(Text, Phrase)> {
  match self {
    :plain(phrase) => [("", phrase)]
    :letter_names if is_turkish => [("letter=big", :big_i_name), ("letter=small", :small_i_name)]
    :letter_names => [
      ("letter=a", :a_name),
      ("letter=small", :small_i_name),
      ("letter=big", :big_i_name),
    ]
    :letter_sounds if is_turkish => [("letter=big", :big_i_sound), ("letter=small", :small_i_sound)]
    :letter_sounds => [
      ("letter=a", :a_sound),
      ("letter=small", :small_i_sound),
      ("letter=big", :big_i_sound),
    ]
    :counting if is_turkish => [
      ("animal=cat;number=1", :bir_kedi),
      ("animal=cat;number=2", :iki_kedi),
    ]
    :counting => [
      ("animal=cow;number=1", :one_cow),
      ("animal=cow;number=2", :two_cows),
      ("animal=cat;number=1", :one_cat),
      ("animal=cat;number=2", :two_cats),
    ]
  }
}

data Said { voice: Voice, phrase: Phrase }

fn Said.clip(self) -> (Int, Int) {
  (@voice.rank, if @voice.is_turkish() { @phrase.in_turkish } else { @phrase.in_english })
}

fn Said.cells(self) -> List<Text> {
  [@voice.character, @voice.language, @voice.delivery, @phrase.written]
}

type Verdict = approved | unreviewed | rejected
data Line { voice: Voice, wording: Wording }
data Needed { line: Text, items: Text, said: Said }
data Logged { file: Text, verdict: Verdict, said: Said }

// A take starts from a clip that's needed, so that most takes fit a line or only just miss it.
data Recording { source: u8, change: Change, verdict: Verdict }
type Change = nothing | voice(Voice) | phrase(Phrase) | both(Said)

pub data Model { lines: List<Line>, recordings: List<Recording> }

fn Model.needed(self) -> List<Needed> {
  var needed = List<Needed>()
  for at, line in @lines {
    for (items, phrase) in line.wording.fillings(line.voice.is_turkish()) {
      needed.push(Needed { line: "L{at}", items, said: Said { voice: line.voice, phrase } })
    }
  }

  needed
}

fn Model.log(self) -> List<Logged> {
  sources = @needed().map(need => need.said) + [Said { voice: :owl, phrase: :a_name }]
  var log = List<Logged>()
  for at, recording in @recordings {
    source = sources[Int(recording.source) % sources.size]
    said = match recording.change {
      :nothing => source
      :voice(voice) => Said { ..source, voice }
      :phrase(phrase) => Said { ..source, phrase }
      :both(other) => other
    }

    log.push(Logged { file: "{at}.wav", verdict: recording.verdict, said })
  }

  log
}

pub fn Model.script_rows(self) -> List<List<Text>> {
  List.filled_by(@lines.size, at => {
    Line { voice, wording } = @lines[at]
    row: List<Text> = ["L{at}", voice.character, voice.language, voice.delivery, wording.written()]
    row
  })
}

pub fn Model.log_rows(self) -> List<List<Text>> {
  @log().map(logged => row([logged.file, logged.verdict.name], logged.said))
}

fn row(start: [Text], said: Said) -> List<Text> { start + said.cells() }

fn chosen(log: [Logged], said: Said) -> Logged? {
  fitting = log.filter(logged => logged.said.clip() == said.clip())
  fitting.last_where(logged => logged.verdict is :approved)
    else fitting.last_where(logged => logged.verdict is :unreviewed)
}

pub fn Model.map_rows(self) -> List<List<Text>> {
  log = @log()
  @needed().filter_map(need => {
    logged = try chosen(log, need.said)
    row([need.line, need.items, logged.file, logged.verdict.name], need.said)
  })
}

pub fn Model.unused_rows(self) -> List<List<Text>> {
  needed = @needed()
  log = @log()
  log.filter_map(logged => {
    is_needed = needed.any(need => need.said.clip() == logged.said.clip())
    if is_needed and chosen(log, logged.said) == logged { return none }
    reason = if logged.verdict is :rejected {
      "rejected"
    } else if is_needed {
      "another take was chosen"
    } else {
      "no line needs it"
    }

    row([logged.file, reason], logged.said)
  })
}

pub fn Model.list_rows(self, actor: Str) -> List<List<Text>> {
  needed = @needed()
  log = @log()
  var rows = List<List<Text>>()
  for rank in 1..=6 {
    for need in needed {
      if need.said.voice.rank != rank or need.said.voice.actor != actor { continue }
      sharing = needed.filter(other => other.said.clip() == need.said.clip())
      if sharing[0] != need or chosen(log, need.said) is not none { continue }

      var lines = sharing.map(other => other.line)
      lines.dedup()
      rows.push(row(["", ""], need.said) + [lines.join(" / ")])
    }
  }

  rows
}

pub fn Model.summary(self) -> Text {
  unused = @unused_rows().size
  reused = @recordings.size - unused
  missing = actors.sum(actor => @list_rows(actor).size)
  var summary = "{counted(reused + missing, "clip")} needed: {reused} reused, {missing} to record\n"
  for actor in actors { summary.add("  {actor}: {@list_rows(actor).size}\n") }
  summary + "{counted(unused, "take")} unused\n"
}

fn counted(count: Int, noun: Str) -> Text {
  if count == 1 { "1 {noun}" } else { "{count} {noun}s" }
}

// Has every line in every voice, and takes of just the English Owl's and the Turkish Owl's "i".
pub fn every_line() -> Model {
  wordings: List<Wording> = [:letter_names, :letter_sounds, :counting, :plain(:retyped)]
  Model {
    lines: Voice.all.reversed().flat_map(voice => wordings.map(wording => Line { voice, wording })),
    recordings: [Voice.owl, :turkish_owl].map(voice => Recording {
      source: 0,
      change: :both(Said { voice, phrase: :small_i_name }),
      verdict: :approved,
    }),
  }
}
