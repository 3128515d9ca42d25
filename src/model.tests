// A slow model of the whole command. It's written from the spec, and uses none of the program's
// code: what each text sounds like, and what each template expands to, is written out by hand.
import codec
import sha256

pub const cast_sheet = """
  character,language,actor
  Owl,en,Ann
  Owl,tr,Bo
  Cat,en,Cy
  Fox,en,Bo
  Fox,tr,ANN
  Hen,en,Ann
  """

pub const actors: List<Text> = ["Ann", "Bo", "Cy"]

pub const lists_sheet = """
  list,language,item,text,plural,form
  letter,en,a,a,,
  letter,tr,big,I,,
  letter,en,small,i,,
  letter,en,big,I,,
  letter,tr,small,i,,
  number,en,1,one,,text
  number,en,2,two,,plural
  number,tr,1,bir,,text
  number,tr,2,iki,,text
  animal,en,cow,cow,cows,
  animal,en,cat,cat,cats,
  animal,tr,cat,kedi,kediler,
  """

// Two voices are the same if they have the same rank, which is also their order on a list.
table Voice   | character: Str | language: Str | delivery: Str | rank: Int | actor: Str {
  owl         | "Owl"          | "en"          | ""            | 3         | "Ann"
  retyped_owl | "OWL"          | "EN"          | ""            | 3         | "Ann"
  slow_owl    | "Owl"          | "en"          | "slow"        | 4         | "Ann"
  slow_hen    | "hen"          | "en"          | "Slow"        | 2         | "Ann"
  fox         | "Fox"          | "en"          | ""            | 1         | "Bo"
  turkish_owl | "Owl"          | "tr"          | ""            | 6         | "Bo"
  turkish_fox | "Fox"          | "TR"          | ""            | 5         | "Ann"
}

fn Voice.is_turkish(self) -> Bool { self is :turkish_owl | :turkish_fox }

// Two phrases sound the same in a language if they have the same number there.
table Phrase    | written: Str      | in_english: Int | in_turkish: Int {
  a_name        | "Say [a|name]"    | 1               | 1
  retyped       | "say,  [A|name]!" | 1               | 1
  a_sound       | "Say [a|sound]"   | 2               | 2
  unmarked      | "Say a"           | 3               | 3
  other_words   | "Find [a|name]"   | 4               | 4
  small_i_name  | "Say [i|name]"    | 5               | 5
  big_i_name    | "Say [I|name]"    | 5               | 6
  small_i_sound | "Say [i|sound]"   | 7               | 7
  big_i_sound   | "Say [I|sound]"   | 7               | 8
  one_cat       | "one cat"         | 9               | 9
  two_cats      | "two cats"        | 10              | 10
  one_cow       | "one cow"         | 11              | 11
  two_cows      | "two cows"        | 12              | 12
  bir_kedi      | "bir kedi"        | 13              | 13
  iki_kedi      | "iki kedi"        | 14              | 14
  six           | "Say 6"           | 15              | 15
  inches        | `Say 6"`          | 16              | 16
  curly_inches  | "Say 6”"          | 16              | 16
  range         | "Say 1—5"         | 17              | 17
  pair          | "Say 1, 5"        | 18              | 18
  dashed_pair   | "Say 1 — 5"       | 18              | 18
  six_stop      | "Say 6."          | 15              | 19
  point_six     | "Say .6"          | 20              | 20
}

// The words that are hashed for each of those numbers, from 1 on.
const spoken: List<Text> = [
  "say [a|name]",
  "say [a|sound]",
  "say a",
  "find [a|name]",
  "say [i|name]",
  "say [ı|name]",
  "say [i|sound]",
  "say [ı|sound]",
  "one cat",
  "two cats",
  "one cow",
  "two cows",
  "bir kedi",
  "iki kedi",
  "say 6",
  `say 6"`,
  "say 1—5",
  "say 1 5",
  "say 6.",
  "say .6",
]

type Wording = plain(Phrase) | letter_names | letter_sounds | counting

fn Wording.written(self) -> Str {
  match self {
    :plain(phrase) => phrase.written
    :letter_names => `Say [{letter}|name]`
    :letter_sounds => `Say [{letter}|sound]`
    :counting => `{number} {animal by number.form}`
  }
}

// Returns the items and the phrase of each way to fill it in.
fn Wording.fillings(self, is_turkish: Bool) -> List<(Text, Phrase)> {
  match self {
    :plain(phrase) => [("", phrase)]
    :letter_names if is_turkish => [("letter=big", :big_i_name), ("letter=small", :small_i_name)]
    :letter_names => [
      ("letter=a", :a_name),
      ("letter=small", :small_i_name),
      ("letter=big", :big_i_name),
    ]
    :letter_sounds if is_turkish => [("letter=big", :big_i_sound), ("letter=small", :small_i_sound)]
    :letter_sounds => [
      ("letter=a", :a_sound),
      ("letter=small", :small_i_sound),
      ("letter=big", :big_i_sound),
    ]
    :counting if is_turkish => [
      ("animal=cat;number=1", :bir_kedi),
      ("animal=cat;number=2", :iki_kedi),
    ]
    :counting => [
      ("animal=cow;number=1", :one_cow),
      ("animal=cow;number=2", :two_cows),
      ("animal=cat;number=1", :one_cat),
      ("animal=cat;number=2", :two_cats),
    ]
  }
}

data Said { voice: Voice, phrase: Phrase }

fn Said.clip(self) -> (Int, Int) {
  (@voice.rank, if @voice.is_turkish() { @phrase.in_turkish } else { @phrase.in_english })
}

fn Said.code(self) -> Text {
  names = "{@voice.language}\n{@voice.character}\n{@voice.delivery}".lower_ascii()
  codec.hex(sha256.sha256("{names}\n{spoken[@clip().1 - 1]}")).first_bytes(16)
}

fn Said.cells(self) -> List<Text> {
  [@voice.character, @voice.language, @voice.delivery, @phrase.written]
}

type Verdict = approved | unreviewed | rejected
data Line { voice: Voice, wording: Wording }
data Needed { line: Text, items: Text, said: Said }
data Logged { file: Text, verdict: Verdict, said: Said, tag: Tag?, state: FileState }

// The clip and the number that a file is named for.
data Tag { said: Said, number: Int }
type FileState = present | empty | absent

table Number | written: Str | value: Int {
  one        | "1"          | 1
  padded     | "01"         | 1
  two        | "2"          | 2
  ten        | "10"         | 10
}

table Format | extension: Str {
  wav        | "wav"
  mp3        | "Mp3"
}

// A take starts from a clip that's needed, so that most takes fit a line or only just miss it. If
// it has a number, its file is named for that clip, even if the log gives it other words.
data Recording {
  source: u8,
  change: Change,
  verdict: Verdict,
  number: Number? = none,
  state: FileState = :present,
  format: Format = :wav,
  filing: Filing = :at_top,
}

// In a folder of its own, a file's name may start as the first take's does.
type Filing = at_top | in_folder | like_first

type Change = nothing | voice(Voice) | phrase(Phrase) | both(Said)

// A file that the studio has sent, and that isn't logged.
data Arrival {
  source: u8,
  change: Change,
  number: Number,
  place: Place,
  is_empty: Bool,
  format: Format,
}

data Unlogged { file: Text, tag: Tag?, is_empty: Bool, is_hidden: Bool }

table Place  | start: Str      | is_hidden: Bool {
  top        | "ann"           | false
  deep       | "day 2/late/bo" | false
  capitals   | "CY"            | false
  dot_file   | "day 2/._ann"   | true
  dot_folder | ".trash/ann"    | true
}

// A file that isn't logged, and has the name of one that's logged or has arrived.
data Namesake { source: u8, is_in_capitals: Bool, is_empty: Bool, is_hidden: Bool }

pub data Model {
  lines: List<Line>,
  recordings: List<Recording>,
  arrivals: List<Arrival> = [],
  namesakes: List<Namesake> = [],
  has_audio: Bool = false,
  is_flat: Bool = false,
}

fn Model.needed(self) -> List<Needed> {
  var needed = List<Needed>()
  for at, line in @lines {
    for (items, phrase) in line.wording.fillings(line.voice.is_turkish()) {
      needed.push(Needed { line: "L{at}", items, said: Said { voice: line.voice, phrase } })
    }
  }

  needed
}

fn Model.said(self, pick: u8, change: Change) -> Said {
  sources = @needed().map(need => need.said) + [Said { voice: :owl, phrase: :a_name }]
  source = sources[Int(pick) % sources.size]
  match change {
    :nothing => source
    :voice(voice) => Said { ..source, voice }
    :phrase(phrase) => Said { ..source, phrase }
    :both(other) => other
  }
}

fn Model.written_log(self) -> List<Logged> {
  var log = List<Logged>()
  for at, recording in @recordings {
    named_for = @said(recording.source, :nothing)
    ending = recording.number.map(number => "-{named_for.code()}-{number.written}") else ""
    start = match recording.filing {
      :at_top => "{at}"
      :in_folder => "en/day {at}/{at}"
      :like_first => "day {at}/0"
    }

    log.push(Logged {
      file: "{start}{ending}.{recording.format.extension}",
      verdict: recording.verdict,
      said: @said(recording.source, recording.change),
      tag: recording.number.map(number => Tag { said: named_for, number: number.value }),
      state: if @has_audio { recording.state } else { :present },
    })
  }

  log
}

// An unreviewed row counts as rejected if a rejected row has its code and number.
fn Model.log(self) -> List<Logged> {
  written = @written_log()
  rejected = written.filter(logged => logged.verdict is :rejected).filter_map(logged => logged.tag)
  written.map(logged => {
    is_copy = logged.verdict is :unreviewed
      and logged.tag is some(own)
      and rejected.any(tag => tag.said.clip() == own.said.clip() and tag.number == own.number)
    Logged { ..logged, verdict: if is_copy { :rejected } else { logged.verdict } }
  })
}

fn Model.unlogged(self) -> List<Unlogged> {
  var unlogged = List<Unlogged>()
  for at, arrival in @arrivals {
    said = @said(arrival.source, arrival.change)
    ending = "{said.code()}-{arrival.number.written}.{arrival.format.extension}"
    file = "{arrival.place.start}{at}-{ending}"
    unlogged.push(Unlogged {
      file: if arrival.place is :capitals { file.upper_ascii() } else { file },
      tag: Tag { said, number: arrival.number.value },
      is_empty: arrival.is_empty,
      is_hidden: arrival.place.is_hidden,
    })
  }

  originals =
    @log().map(logged => (logged.file, logged.tag)) + unlogged.map(sent => (sent.file, sent.tag))
  if originals.is_empty() { return unlogged }

  for at, namesake in @namesakes {
    (original, tag) = originals[Int(namesake.source) % originals.size]
    name = name_in(original)
    file = if namesake.is_hidden { ".old/{at}/{name}" } else { "backup/{at}/{name}" }
    unlogged.push(Unlogged {
      file: if namesake.is_in_capitals { file.upper_ascii() } else { file },
      tag,
      is_empty: namesake.is_empty,
      is_hidden: namesake.is_hidden or name.starts_with("."),
    })
  }

  unlogged
}

// Each file's path in the audio folder, and what's in it.
pub fn Model.audio_files(self) -> List<(Text, Text)> {
  var files: List<(Text, Text)> = [("invoice.txt", "Paid")]
  for logged in @log() {
    if logged.state is :absent { continue }
    files.push((logged.file, if logged.state is :empty { "" } else { "RIFF" }))
  }

  for sent in @unlogged() {
    files.push((sent.file, if sent.is_empty { "" } else { "RIFF" }))
  }

  files
}

fn Model.seen(self) -> List<Unlogged> {
  @unlogged().filter(sent => @has_audio and not sent.is_hidden)
}

fn Model.seen_wavs(self) -> List<Unlogged> {
  @seen().filter(sent => sent.file.lower_ascii().ends_with(".wav"))
}

fn Model.found(self) -> List<Logged> {
  needed = @needed()
  tags = @log().filter_map(logged => logged.tag)
  @seen_wavs().sorted_by(sent => (sent.tag?.number else 0, sent.file[..])).filter_map(sent => {
    own = try sent.tag
    clip = own.said.clip()
    need = try needed.first_where(other => other.said.clip() == clip)
    is_logged = tags.any(tag => tag.said.clip() == clip and tag.number == own.number)
    if sent.is_empty or is_logged { return none }
    Logged {
      file: sent.file,
      verdict: :unreviewed,
      said: need.said,
      tag: sent.tag,
      state: :present,
    }
  })
}

fn Model.takes(self) -> List<Logged> { @log() + @found() }

pub fn Model.new_rows(self) -> List<List<Text>> {
  @found().map(new => row([new.file, "unreviewed"], new.said) + [@lines_cell(new.said)])
}

pub fn Model.unknown_rows(self) -> List<List<Text>> {
  found = @found().map(new => new.file)
  @seen_wavs()
    .map(sent => sent.file)
    .filter(file => not found.has(file))
    .sorted()
    .map(file => [file])
}

fn Model.lines_cell(self, said: Said) -> Text {
  var lines = @needed().filter(need => need.said.clip() == said.clip()).map(need => need.line)
  lines.dedup()
  lines.join(" / ")
}

// The last two cells of a clip that's on a list.
fn Model.naming_cells(self, said: Said) -> List<Text> {
  if not @has_audio { return [] }

  tags = @log().filter_map(logged => logged.tag) + @seen().filter_map(sent => sent.tag)
  highest = tags.filter(tag => tag.said.clip() == said.clip()).map(tag => tag.number).max() else 0
  earlier = @log().filter(logged => logged.said.clip() == said.clip())
  why = if earlier.any(logged => logged.verdict is not :rejected) {
    "file is missing"
  } else if earlier.is_empty() {
    "new"
  } else {
    "rejected"
  }

  ["{said.voice.actor.lower_ascii()}-{said.code()}-{highest + 1}.wav", why]
}

pub fn Model.script_rows(self) -> List<List<Text>> {
  List.filled_by(@lines.size, at => {
    Line { voice, wording } = @lines[at]
    row: List<Text> = ["L{at}", voice.character, voice.language, voice.delivery, wording.written()]
    row
  })
}

pub fn Model.log_rows(self) -> List<List<Text>> {
  @written_log().map(logged => row([logged.file, logged.verdict.name], logged.said))
}

fn row(start: [Text], said: Said) -> List<Text> { start + said.cells() }

fn chosen(log: [Logged], said: Said) -> Logged? {
  fitting = log.filter(logged => logged.said.clip() == said.clip() and logged.state is :present)
  fitting.last_where(logged => logged.verdict is :approved)
    else fitting.last_where(logged => logged.verdict is :unreviewed)
}

pub fn Model.map_rows(self) -> List<List<Text>> {
  log = @takes()
  @needed().filter_map(need => {
    logged = try chosen(log, need.said)
    file = if @is_flat { name_in(logged.file) } else { logged.file }
    row([need.line, need.items, file, logged.verdict.name], need.said)
  })
}

fn name_in(path: Str) -> Text { path.split('/').last() else panic("a split has a part") }

// Whether a line could get anything but a usable take of its clip, once the files are all copied
// into one folder.
pub fn Model.could_play_wrong_file(self) -> Bool {
  log = @takes()
  copied = @log().filter(logged => logged.state is not :absent).map(logged => logged.file)
    + @seen().map(sent => sent.file)
  @is_flat and @needed().any(need => {
    played = chosen(log, need.said) else return false
    copied
      .filter(file => name_in(file).equals_no_case_ascii(name_in(played.file)))
      .any(file => chosen(log.filter(logged => logged.file == file), need.said) is none)
  })
}

pub fn Model.unused_rows(self) -> List<List<Text>> {
  needed = @needed()
  log = @takes()
  log.filter_map(logged => {
    is_needed = needed.any(need => need.said.clip() == logged.said.clip())
    if is_needed and chosen(log, logged.said) == logged { return none }
    reason = if logged.verdict is :rejected {
      "rejected"
    } else if is_needed and logged.state is not :present {
      "file is missing"
    } else if is_needed {
      "another take was chosen"
    } else {
      "no line needs it"
    }

    row([logged.file, reason], logged.said)
  })
}

pub fn Model.list_rows(self, actor: Str) -> List<List<Text>> {
  needed = @needed()
  log = @takes()
  var rows = List<List<Text>>()
  for rank in 1..=6 {
    for need in needed {
      if need.said.voice.rank != rank or need.said.voice.actor != actor { continue }
      sharing = needed.filter(other => other.said.clip() == need.said.clip())
      if sharing[0] != need or chosen(log, need.said) is not none { continue }

      rows.push(row(["", ""], need.said) + [@lines_cell(need.said)] + @naming_cells(need.said))
    }
  }

  rows
}

pub fn Model.summary(self) -> Text {
  unused = @unused_rows().size
  reused = @takes().size - unused
  to_record = actors.sum(actor => @list_rows(actor).size)
  var summary =
    "{counted(reused + to_record, "clip")} needed: {reused} reused, {to_record} to record\n"
  for actor in actors { summary.add("  {actor}: {@list_rows(actor).size}\n") }
  summary.add("{counted(unused, "take")} unused\n")
  if not @has_audio { return summary }

  missing = @unused_rows().count(cells => cells[1] == "file is missing")
  summary + "Audio: {@found().size} found, {missing} missing, {@unknown_rows().size} unknown\n"
}

fn counted(count: Int, noun: Str) -> Text {
  if count == 1 { "1 {noun}" } else { "{count} {noun}s" }
}

// Generated takes seldom share a name, so this gives all of the logged ones the same.
pub fn Model.with_one_name(self) -> Model {
  recordings = @recordings.map(recording => Recording {
    ..recording,
    number: none,
    format: :wav,
    filing: :like_first,
  })

  Model { ..self, recordings }
}

// They seldom share a code and number either, so this names all of the logged ones for one clip.
pub fn Model.with_one_code(self) -> Model {
  recordings = @recordings.map(recording => Recording {
    ..recording,
    source: 0,
    number: recording.number else :one,
  })

  Model { ..self, recordings }
}

// A namesake seldom has a name that's in the map, so this puts an approved take first, with a line
// that needs it.
pub fn Model.with_a_fitting_take(self) -> Model {
  Model {
    ..self,
    lines: [Line { voice: :owl, wording: :plain(:a_name) }] + @lines,
    recordings: [Recording { source: 0, change: :nothing, verdict: :approved }] + @recordings,
  }
}

// Has every line in every voice, and takes of just the English Owl's and the Turkish Owl's "i".
pub fn every_line() -> Model {
  wordings: List<Wording> = [:letter_names, :letter_sounds, :counting, :plain(:retyped)]
  Model {
    lines: Voice.all.reversed().flat_map(voice => wordings.map(wording => Line { voice, wording })),
    recordings: [Voice.owl, :turkish_owl].map(voice => Recording {
      source: 0,
      change: :both(Said { voice, phrase: :small_i_name }),
      verdict: :approved,
    }),
  }
}
