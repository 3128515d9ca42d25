// Lays a plan out as the rows of the reports, before they're written as CSV.
import ./clips { Cue, Wording }
import ./matching { Plan }

pub type Rows = List<List<Text>>

pub data Tables {
  audio_map: Rows,                   // line, items, file, status, and the line's wording
  unused_takes: Rows,                // file, reason, and the take's wording
  recording_lists: Map<Text, Rows>,  // by actor: two blanks, the wording, and the lines
}

// An actor with nothing to record gets an empty list.
pub fn Tables.of(plan: Plan, actors: [Text]) -> Tables {
  var recording_lists = Map<Text, Rows>()
  for actor in actors { recording_lists[actor] = recording_list(plan, actor) }
  Tables { audio_map: audio_map(plan), unused_takes: unused_takes(plan), recording_lists }
}

pub fn Tables.files_played(self) -> Size { Set.of(@audio_map.map(row => row[2][..])).size }

pub fn Tables.clips_to_record(self) -> Int { @recording_lists.map((_, rows) => rows.size).sum() }

fn audio_map(plan: Plan) -> Rows {
  var rows = Rows()
  for pairing in plan.pairings {
    logged = pairing.reused else continue
    cue = pairing.cue
    start: List<Text> = [cue.line, cue.items, logged.file, logged.status.name]
    rows.push(start + cells_of(cue.wording))
  }

  rows
}

fn unused_takes(plan: Plan) -> Rows {
  plan.unused.map(unused => {
    start: List<Text> = [unused.logged.file, unused.reason.label]
    start + cells_of(unused.logged.wording)
  })
}

// The list is grouped by voice and delivery, so that the actor switches as seldom as possible.
fn recording_list(plan: Plan, actor: Str) -> Rows {
  var work = work_for(plan, actor)
  work.sort_by(cues => {
    clip = cues[0].clip
    (clip.role.language[..], clip.role.character[..], clip.delivery[..])
  })

  work.map(cues => list_row(cues))
}

fn list_row(cues: [Cue]) -> List<Text> {
  var cells: List<Text> = ["", ""]
  cells += cells_of(cues[0].wording)
  cells.push(Set.of(cues.map(cue => cue.line)).keys().join(" / "))
  cells
}

// Returns the cues that wait for each of the actor's clips. A clip's cues share a role, and so an
// actor.
fn work_for(plan: Plan, actor: Str) -> List<[Cue]> {
  from plan

  var work = List<[Cue]>()
  for _, cues in plan.to_record {
    if cues[0].actor == actor { work.push(cues) }
  }

  work
}

fn cells_of(wording: Wording) -> List<Text> {
  [wording.character, wording.language, wording.delivery, wording.text]
}
