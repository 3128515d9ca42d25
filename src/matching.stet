// Pairs the clips that the script needs with the takes in the log.
import ./clips { Clip, Cue, Status, Take }

pub type Plan {
  pub readonly pairings: List<Pairing>,          // There's one for each cue, in the script's order.
  pub readonly to_record: Map<Clip, List<Cue>>,  // Each clip has the cues that wait for it.
  pub readonly unused: List<Unused>,
}
  claim every clip, waiting in @to_record { waiting.size > 0 and waiting[0].clip == clip }

pub data Pairing { cue: Cue, reused: Take? }
pub data Unused { logged: Take, reason: Reason }

pub table Reason | label: Str {
  rejected       | "rejected"
  missing        | "file is missing"
  spare          | "another take was chosen"
  obsolete       | "no line needs it"
}

spec fn can_reuse(logged: Take, cue: Cue) -> Bool {
  logged.status is not :rejected
    and not logged.is_missing
    and logged.clip.speech.words == cue.clip.speech.words
    and logged.clip.speech.pronunciations == cue.clip.speech.pronunciations
    and logged.clip.role.character == cue.clip.role.character
    and logged.clip.role.language == cue.clip.role.language
    and logged.clip.delivery == cue.clip.delivery
}

// Whether a take is the last approved one that fits the cue, or else the last unreviewed one.
pub spec fn is_best_take(logged: Take, cue: Cue, takes: [Take]) -> Bool {
  can_reuse(logged, cue) and any at in 0..takes.size {
    takes[at] == logged and every other in 0..takes.size {
      not can_reuse(takes[other], cue) or is_as_good(takes, at, other)
    }
  }
}

pub fn plan(cues: [Cue], takes: [Take]) -> Plan {
  // No cue is dropped.
  claim result.pairings.size == cues.size
  claim every at, pairing in result.pairings { pairing.cue == cues[at] }

  // Each cue either has a logged take that fits it, or is waiting for a clip that's to be recorded.
  claim every pairing in result.pairings {
    if pairing.reused is some(logged) {
      takes.has(logged) and can_reuse(logged, pairing.cue)
    } else {
      result.to_record.get(pairing.cue.clip) is some(waiting) and waiting.has(pairing.cue)
    }
  }

  // Of the takes that fit, it has the last approved one, or else the last unreviewed one.
  claim every pairing in result.pairings {
    if pairing.reused is some(logged) { is_best_take(logged, pairing.cue, takes) }
  }

  // Nobody records a clip that the script doesn't need, or that already has a usable take.
  claim every clip, waiting in result.to_record {
    waiting.size > 0 and every cue in waiting { cue.clip == clip and cues.has(cue) }
  }

  claim every logged in takes {
    logged.status is :rejected or logged.is_missing or not result.to_record.has(logged.clip)
  }

  // Deleting the unused files silences no line, and every other file is in use.
  claim every unused in result.unused { not is_played(unused.logged.file, result.pairings) }
  claim every logged in takes {
    is_played(logged.file, result.pairings)
      or any unused in result.unused { unused.logged == logged }
  }

  // An unused take is in the log, and has the right reason.
  claim every unused in result.unused {
    takes.has(unused.logged) and match unused.reason {
      :rejected => unused.logged.status is :rejected
      :missing => unused.logged.status is not :rejected
        and unused.logged.is_missing
        and any cue in cues { cue.clip == unused.logged.clip }
      :spare => any cue in cues { can_reuse(unused.logged, cue) }
      :obsolete => unused.logged.status is not :rejected
        and every cue in cues { cue.clip != unused.logged.clip }
    }
  }

  pairings = pair(cues, takes)
  to_record = clips_to_record(pairings)
  Plan { unused: unused_takes(takes, pairings, to_record), to_record, pairings }
}

fn pair(cues: [Cue], takes: [Take]) -> List<Pairing> {
  best = best_takes(takes)
  cues.map(cue => Pairing {
    cue,
    reused: if best.get(cue.clip) is some(at) { takes[at] } else { none },
  })
}

fn clips_to_record(pairings: [Pairing]) -> Map<Clip, List<Cue>> {
  claim every pairing in pairings {
    pairing.reused is not none
      or (result.get(pairing.cue.clip) is some(waiting) and waiting.has(pairing.cue))
  }

  claim every clip, waiting in result {
    waiting.size > 0 and every cue in waiting {
      cue.clip == clip and any pairing in pairings { pairing.cue == cue and pairing.reused is none }
    }
  }

  var to_record = Map<Clip, List<Cue>>()
  for pairing in pairings {
    if pairing.reused is none {
      to_record.get_or_insert(pairing.cue.clip, []).push(pairing.cue)
    }
  }

  to_record
}

spec fn is_played(file: Str, pairings: [Pairing]) -> Bool {
  any pairing in pairings { pairing.reused is some(logged) and logged.file == file }
}

spec fn is_heard(clip: Clip, pairings: [Pairing]) -> Bool {
  any pairing in pairings { pairing.reused is some(logged) and logged.clip == clip }
}

fn unused_takes(
  takes: [Take],
  pairings: [Pairing],
  to_record: Map<Clip, List<Cue>>,
) -> List<Unused> {
  claim every unused in result { not is_played(unused.logged.file, pairings) }
  claim every logged in takes {
    is_played(logged.file, pairings) or any unused in result { unused.logged == logged }
  }

  claim every unused in result {
    takes.has(unused.logged)
      and unused.reason == why_unused(
        unused.logged.status,
        is_heard(unused.logged.clip, pairings) or to_record.has(unused.logged.clip),
        unused.logged.is_missing,
      )
  }

  var played_files = Set<Text>(), played_clips = Set<Clip>()
  for at, pairing in pairings {
    invariant every file: Text { played_files.has(file) == is_played(file, pairings[..at]) }
    invariant every clip: Clip { played_clips.has(clip) == is_heard(clip, pairings[..at]) }

    if pairing.reused is some(logged) {
      _ = played_files.add(logged.file)
      _ = played_clips.add(logged.clip)
    }
  }

  var unused = List<Unused>()
  for logged in takes {
    if played_files.has(logged.file) { continue }
    is_needed = played_clips.has(logged.clip) or to_record.has(logged.clip)
    unused.push(Unused { logged, reason: why_unused(logged.status, is_needed, logged.is_missing) })
  }

  unused
}

table why_unused(status: Status, is_needed: Bool, is_missing: Bool) -> Reason {
  :rejected | _     | _     => :rejected
  _         | false | _     => :obsolete
  _         | true  | true  => :missing
  _         | true  | false => :spare
}

// Whether the take at one position in the log is at least as good as the one at another.
spec fn is_as_good(takes: [Take], at: Int, other: Int) -> Bool {
  if takes[at].status == takes[other].status { at >= other } else { takes[at].status is :approved }
}

// Returns the position of each clip's best take: its last approved one, or else its last
// unreviewed.
fn best_takes(takes: [Take]) -> Map<Clip, Size> {
  claim every clip, at in result {
    at < takes.size
      and takes[at].clip == clip
      and takes[at].status is not :rejected
      and not takes[at].is_missing
  }

  claim every other in 0..takes.size {
    takes[other].status is :rejected
      or takes[other].is_missing
      or (result.get(takes[other].clip) is some(at) and is_as_good(takes, at, other))
  }

  var best = Map<Clip, Size>()
  for at, logged in takes {
    is_best = match logged.status {
      :approved => true
      :unreviewed => not (best.get(logged.clip) is some(held) and takes[held].status is :approved)
      :rejected => false
    }

    if is_best and not logged.is_missing { best[logged.clip] = at }
  }

  best
}
