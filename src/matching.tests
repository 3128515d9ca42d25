import ./clips { Status, Wording }

// Each of these differs from the first in one way.
table Sample      | character: Str | language: Str | delivery: Str | text: Str {
  letter_name     | "Owl"          | "en"          | ""            | "[a|name]"
  letter_sound    | "Owl"          | "en"          | ""            | "[a|sound]"
  other_words     | "Owl"          | "en"          | ""            | "[b|name]"
  other_character | "Fox"          | "en"          | ""            | "[a|name]"
  other_language  | "Owl"          | "es"          | ""            | "[a|name]"
  other_delivery  | "Owl"          | "en"          | "slow"        | "[a|name]"
}

fn Sample.wording(self) -> Wording {
  Wording { character: @character, language: @language, delivery: @delivery, text: @text }
}

fn log_of(entries: [(Sample, Status)]) -> List<Take> {
  var takes = List<Take>()
  for at, (sample, status) in entries {
    wording = sample.wording()
    takes.push(Take { file: "{at}.wav", status, wording, clip: wording.clip() })
  }

  takes
}

fn best_of(statuses: [Status]) -> List<Size> {
  best_takes(log_of(statuses.map(status => (Sample.letter_name, status)))).values()
}

test "an approved take wins, and then the latest" {
  expect best_of([:approved, :approved, :unreviewed, :rejected]) == [1]
  expect best_of([:unreviewed, :unreviewed, :rejected]) == [1]
  expect best_of([:unreviewed, :approved]) == [1]
}

test "a rejected take isn't chosen even if there's no other" {
  expect best_of([:rejected]).is_empty()
}

test "takes that differ in any way don't compete" {
  takes = log_of(Sample.all.map(sample => (sample, Status.approved)))
  expect best_takes(takes).size == takes.size
}

fn script_of(samples: [Sample]) -> List<Cue> {
  var cues = List<Cue>()
  for at, sample in samples {
    wording = sample.wording()
    cues.push(Cue { line: "line-{at}", items: "", actor: "Ann", wording, clip: wording.clip() })
  }

  cues
}

test "a clip that many lines need is to be recorded once" {
  cues = script_of([:letter_sound, :letter_name, :letter_sound])
  made = plan(cues, log_of([(:letter_name, :approved), (:letter_sound, :rejected)]))
  expect made.pairings.map(pairing => pairing.reused?.file else "") == ["", "0.wav", ""]
  expect made.to_record.values() == [[cues[0], cues[2]]]
}

test "each unused take has its reason" {
  takes = log_of([
    (:letter_name, :approved),
    (:letter_name, :approved),
    (:letter_name, :rejected),
    (:other_words, :approved),
  ])
  made = plan(script_of([:letter_name]), takes)
  expect made.unused.map(unused => "{unused.logged.file} {unused.reason}")
    == ["0.wav spare", "2.wav rejected", "3.wav obsolete"]
}
