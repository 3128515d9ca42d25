// Lays a plan out as the rows of the reports, before they're written as CSV.
import ./clips { Clip, Cue, Take, Wording }
import ./columns {
  ListColumn, MapColumn, UnusedColumn, list_width, map_width, named_list_width, unused_width,
}
import ./matching { Plan, Reason, Unused }
import ./pickup { Pickup, has_code }
import ./take_names { Tag }

pub type Rows = List<List<Text>>

// src/columns.stet says what's in each cell.
pub data Tables {
  audio_map: Rows,
  unused_takes: Rows,
  recording_lists: Map<Text, Rows>,  // by actor
  audio: AudioTables?,               // only with --audio
}

pub data AudioTables { new_takes: Rows, unknown_files: Rows, missing_takes: Size }

// An actor with nothing to record gets an empty list.
pub fn Tables.of(plan: Plan, actors: [Text], pickup: Pickup? = none) -> Tables {
  claim result.lay_out(plan, actors)
  claim if pickup is some(picked) {
    every _, rows in result.recording_lists { are_named(rows, plan, picked) }
  }

  var recording_lists = Map<Text, Rows>()
  naming = pickup.map(picked => Naming { pickup: picked, retakes: retakes(plan) })
  for actor in actors { recording_lists[actor] = recording_list(plan, actor, naming) }
  Tables {
    audio_map: audio_map(plan),
    unused_takes: unused_takes(plan),
    recording_lists,
    audio: pickup.map(picked => audio_tables(plan, picked)),
  }
}

fn audio_tables(plan: Plan, pickup: Pickup) -> AudioTables {
  AudioTables {
    new_takes: new_takes(plan, pickup.found),
    unknown_files: pickup.unknown.map(file => [file]),
    missing_takes: plan.unused.count(unused => unused.reason is :missing),
  }
}

fn new_takes(plan: Plan, found: [Take]) -> Rows {
  var cues_by_clip = Map.of(found, new => (new.clip, List<Cue>()))
  for pairing in plan.pairings {
    if edit cues_by_clip.get(pairing.cue.clip) is some(cues) { cues.push(pairing.cue) }
  }

  found.map(new => {
    cues = cues_by_clip.get(new.clip) else panic("each found clip was added")
    list_row(cues, file: new.file, status: new.status.name)
  })
}

pub fn Tables.files_played(self) -> Size {
  Set.of(@audio_map.map(row => row[Int(MapColumn.file)][..])).size
}

pub fn Tables.clips_to_record(self) -> Int { @recording_lists.map((_, rows) => rows.size).sum() }

fn audio_map(plan: Plan) -> Rows {
  claim is_map_of(result, plan)

  var rows = Rows()
  for pairing in plan.pairings {
    logged = pairing.reused else continue
    cue = pairing.cue
    start: List<Text> = [cue.line, cue.items, logged.file, logged.status.name]
    rows.push(start + cells_of(cue.wording))
  }

  rows
}

fn unused_takes(plan: Plan) -> Rows {
  claim are_unused_in(result, plan)

  plan.unused.map(unused => {
    start: List<Text> = [unused.logged.file, unused.reason.label]
    start + cells_of(unused.logged.wording)
  })
}

// The list is grouped by voice and delivery, so that the actor switches as seldom as possible.
fn recording_list(plan: Plan, actor: Str, naming: Naming?) -> Rows {
  claim is_list_for(actor, result, plan)
  claim if naming is some(names) { are_named(result, plan, names.pickup) }

  var work = work_for(plan, actor)
  work.sort_by(cues => {
    clip = cues[0].clip
    (clip.role.language[..], clip.role.character[..], clip.delivery[..])
  })

  rows = work.map(cues => {
    var row = list_row(cues)
    if naming is some(names) { row += names.cells_for(cues[0]) }
    row
  })

  prove lists_in_order(actor, rows, plan, work.map(cues => cues[0].clip))
  rows
}

// What a list's last two columns are made from.
data Naming { pickup: read Pickup, retakes: Map<Clip, Reason> }

fn Naming.cells_for(self, cue: Cue) -> List<Text> {
  claim result.size == 2 and any tag: Tag {
    is_name_for(result[0], cue, tag) and not @pickup.is_used_up(tag)
  }

  [@pickup.next_tag(cue.clip).file_name(cue.actor), @retakes.get(cue.clip)?.label else "new"]
}

// Why each clip that has had a take must be recorded again. A missing file outranks a rejection.
fn retakes(plan: Plan) -> Map<Clip, Reason> {
  var reasons = Map<Clip, Reason>()
  for unused in plan.unused {
    match unused.reason {
      :missing => reasons[unused.logged.clip] = :missing
      :rejected => _ = reasons.get_or_insert(unused.logged.clip, :rejected)
      :spare | :obsolete => {}
    }
  }

  reasons
}

// The row for a clip that these cues need. On a recording list, it has no file or status yet.
fn list_row(cues: [Cue], file: Str = "", status: Str = "") -> List<Text> {
  claim cues.size > 0 and if file == "" and status == "" { asks_for(result, cues[0]) }

  var cells: List<Text> = [file, status]
  cells += cells_of(cues[0].wording)
  cells.push(Set.of(cues.map(cue => cue.line)).keys().join(" / "))
  cells
}

// Returns the cues that wait for each of the actor's clips. A clip's cues share a role, and so an
// actor.
fn work_for(plan: Plan, actor: Str) -> List<[Cue]> {
  from plan
  claim every cues in result {
    cues.size > 0
      and cues[0].actor == actor
      and plan.to_record.get(cues[0].clip) is some(waiting)
      and waiting == cues
  }

  claim every clip, waiting in plan.to_record {
    waiting[0].actor != actor or any cues in result { cues[0].clip == clip }
  }

  claim result.all_distinct(cues => cues[0].clip)

  var work = List<[Cue]>()
  for _, cues in plan.to_record {
    if cues[0].actor == actor { work.push(cues) }
  }

  work
}

fn cells_of(wording: Wording) -> List<Text> {
  [wording.character, wording.language, wording.delivery, wording.text]
}

// The rest of this file defines the terms that the claims use.

pub spec fn Tables.lay_out(self, plan: Plan, actors: [Text]) -> Bool {
  is_map_of(@audio_map, plan)
    and are_unused_in(@unused_takes, plan)
    and (every actor in actors { @recording_lists.has(actor) })
    and every actor, rows in @recording_lists { is_list_for(actor, rows, plan) }
}

// Whether a row has this wording in the four cells from `at` on, which is its character's column.
pub spec fn shows(row: [Text], at: Int, wording: Wording) -> Bool {
  0 <= at <= row.size - 4
    and row[at] == wording.character
    and row[at + 1] == wording.language
    and row[at + 2] == wording.delivery
    and row[at + 3] == wording.text
}

// Whether a row of the map tells the app to play this take for this cue.
pub spec fn plays(row: [Text], cue: Cue, logged: Take) -> Bool {
  row.size == map_width
    and row[Int(MapColumn.line)] == cue.line
    and row[Int(MapColumn.items)] == cue.items
    and row[Int(MapColumn.file)] == logged.file
    and row[Int(MapColumn.status)] == logged.status.name
    and shows(row, Int(MapColumn.character), cue.wording)
}

// Whether a row of the unused takes is this one's.
spec fn sets_aside(row: [Text], unused: Unused) -> Bool {
  row.size == unused_width
    and row[Int(UnusedColumn.file)] == unused.logged.file
    and row[Int(UnusedColumn.reason)] == unused.reason.label
    and shows(row, Int(UnusedColumn.character), unused.logged.wording)
}

pub spec fn has_list_width(row: [Text]) -> Bool {
  row.size == list_width or row.size == named_list_width
}

// Whether a row of a recording list asks for this cue's wording, with no take logged in it.
pub spec fn asks_for(row: [Text], cue: Cue) -> Bool {
  has_list_width(row)
    and row[Int(ListColumn.file)] == ""
    and row[Int(ListColumn.status)] == ""
    and shows(row, Int(ListColumn.character), cue.wording)
}

// Whether the rows play each reused take, and nothing else.
pub spec fn is_map_of(rows: Rows, plan: Plan) -> Bool {
  (every row in rows {
    any pairing in plan.pairings {
      pairing.reused is some(logged) and plays(row, pairing.cue, logged)
    }
  })
    and every pairing in plan.pairings {
      if pairing.reused is some(logged) {
        any row in rows { plays(row, pairing.cue, logged) }
      }
    }
}

pub spec fn are_unused_in(rows: Rows, plan: Plan) -> Bool {
  rows.size == plan.unused.size and every at, row in rows { sets_aside(row, plan.unused[at]) }
}

// Whether the rows and the actor's clips to record pair off, one to one.
pub spec fn is_list_for(actor: Str, rows: Rows, plan: Plan) -> Bool {
  any clips: List<Clip> { lists_in_order(actor, rows, plan, clips) }
}

// Whether `clips` has each of the actor's clips to record once, and the rows ask for them in turn.
pub spec fn lists_in_order(actor: Str, rows: Rows, plan: Plan, clips: [Clip]) -> Bool {
  clips.size == rows.size
    and clips.all_distinct(clip => clip)
    and (every at, clip in clips {
      plan.to_record.get(clip) is some(waiting)
        and waiting[0].actor == actor
        and asks_for(rows[at], waiting[0])
    })
    and every clip, waiting in plan.to_record { waiting[0].actor != actor or clips.has(clip) }
}

// Whether each row has a name for the clip that it asks for, with a number that isn't used up.
pub spec fn are_named(rows: Rows, plan: Plan, pickup: Pickup) -> Bool {
  every row in rows {
    row.size == named_list_width and any _, waiting in plan.to_record {
      asks_for(row, waiting[0]) and any tag: Tag {
        is_name_for(row[Int(ListColumn.save_as)], waiting[0], tag) and not pickup.is_used_up(tag)
      }
    }
  }
}

// Whether a name is written from the cue's actor and this tag, which has the code of its clip.
pub spec fn is_name_for(name: Str, cue: Cue, tag: Tag) -> Bool {
  has_code(cue.clip, tag.code)
    and tag.file_name(cue.actor) returns _
    and name == tag.file_name(cue.actor)
}
