// Rules 1 to 6, 9 and 10 in NOTES.md, stated of the reports' rows and the texts that were
// written. The plan in between doesn't appear in them.
import ./audio_folder { Entry }
import ./cast { Cast }
import ./clips { Clip, Cue, Take, Wording }
import ./columns { ListColumn, MapColumn, UnusedColumn, map_width, named_list_width }
import ./flat_map
import ./matching { Plan }
import ./pickup { Pickup }
import ./tables {
  Rows, Tables, are_named, asks_for, has_list_width, is_list_for, is_name_for, lists_in_order,
  plays, shows,
}
import ./take_files { is_there }
import ./take_log { has_no_rejected_copy }
import ./take_names { Tag }

part proofs/rules

// The rules hold of the tables that are made from any cues and takes that were read.
pub proof fn tables_keep_them(made: Tables, cues: [Cue], takes: [Take], voices: Cast) {
  require every cue in cues {
    cue.wording.reads_as(cue.clip) and voices.actor_for(cue.clip.role) == cue.actor
  }

  require every logged in takes { logged.wording.reads_as(logged.clip) }
  require made.lay_out(matching.plan(cues, takes), voices.actors())
  claim are_kept(made, cues, takes, voices)

  plan = matching.plan(cues, takes)
  prove every clip, waiting in plan.to_record {
    waiting[0].wording.reads_as(clip)
      and cues.has(waiting[0])
      and voices.actor_for(clip.role) == waiting[0].actor
  }

  prove every actor, rows in made.recording_lists { is_read_back(actor, rows, plan) } by {
    list_reads_back(actor, rows, plan)
  }

  // Each rule is proved by itself, so that a failure names the one that broke.
  prove plays_only_the_right_take(made, cues, takes)
  prove leaves_no_line_silent(made, cues, takes, voices)
  prove lists_only_unrecorded_clips(made, cues, takes, voices)
  prove lists_no_clip_twice(made)
  prove tells_unused_from_played(made, takes)
}

// A number that isn't used up is new to the log, and to the folder that was searched.
pub proof fn names_are_new(made: Tables, cues: [Cue], log: [Take], pickup: Pickup) {
  require matching.plan(cues, pickup.takes) returns _
  require every _, rows in made.recording_lists {
    are_named(rows, matching.plan(cues, pickup.takes), pickup)
  }

  claim every entries: List<Entry> {
    if pickup.is_of(cues, log, entries) { offers_only_new_names(made, cues, log, entries) }
  }
}

// The map has only the log's takes and found ones, and neither kind is a rejected take's copy.
pub proof fn copies_stay_out(made: Tables, cues: [Cue], log: [Take], takes: [Take]) {
  require plays_only_the_right_take(made, cues, takes)
  require every usable in takes {
    usable.status is :rejected or is_cleared(usable.file, log) or has_unlogged_tag(usable.file, log)
  }

  claim plays_no_rejected_copy(made, log)
}

// So long as its names are clear, a map still plays the right takes without its folders.
pub proof fn flat_map_keeps_them(flat: Rows, made: Tables, cues: [Cue], takes: [Take]) {
  require plays_only_the_right_take(made, cues, takes)
  require flat_map.is_flat_copy(flat, made.audio_map)
  require flat_map.has_clear_names(made.audio_map, takes)
  claim plays_the_right_take_by_name(flat, cues, takes)
}

pub spec fn are_kept(tables: Tables, cues: [Cue], takes: [Take], voices: Cast) -> Bool {
  plays_only_the_right_take(tables, cues, takes)
    and leaves_no_line_silent(tables, cues, takes, voices)
    and lists_only_unrecorded_clips(tables, cues, takes, voices)
    and lists_no_clip_twice(tables)
    and tells_unused_from_played(tables, takes)
}

// Rules 1 to 3. In each row of the map, the take's text and the line's read as the same clip, and
// so mark the same pronunciations. The take isn't rejected or missing, and none that fits is
// better.
spec fn plays_only_the_right_take(tables: Tables, cues: [Cue], takes: [Take]) -> Bool {
  every row in tables.audio_map {
    any cue in cues {
      any logged in takes {
        plays(row, cue, logged)
          and cue.wording.reads_as(cue.clip)
          and logged.wording.reads_as(cue.clip)
          and logged.status is not :rejected
          and not logged.is_missing
          and matching.is_best_take(logged, cue, takes)
      }
    }
  }
}

// Rule 5. A line that has a usable take is in the map, and any other is on its actor's list.
spec fn leaves_no_line_silent(tables: Tables, cues: [Cue], takes: [Take], voices: Cast) -> Bool {
  every cue in cues {
    if is_recorded(cue.clip, takes) {
      any row in tables.audio_map {
        any logged in takes { plays(row, cue, logged) }
      }
    } else {
      voices.actor_for(cue.clip.role) is some(actor)
        and tables.recording_lists.get(actor) is some(rows)
        and any row in rows { lists(row, cue.clip) }
    }
  }
}

// Rule 4. An actor is asked only for a line of their own that has no usable take.
spec fn lists_only_unrecorded_clips(
  tables: Tables,
  cues: [Cue],
  takes: [Take],
  voices: Cast,
) -> Bool {
  every actor, rows in tables.recording_lists {
    every row in rows {
      any cue in cues {
        asks_for(row, cue)
          and lists(row, cue.clip)
          and voices.actor_for(cue.clip.role) == actor
          and not is_recorded(cue.clip, takes)
      }
    }
  }
}

// Rule 4. No two rows read as the same clip, on one list or on two.
spec fn lists_no_clip_twice(tables: Tables) -> Bool {
  every actor, rows in tables.recording_lists {
    every other_actor, other_rows in tables.recording_lists {
      every at, row in rows {
        every other_at, other_row in other_rows {
          every clip: Clip {
            if lists(row, clip) and lists(other_row, clip) {
              actor == other_actor and at == other_at
            }
          }
        }
      }
    }
  }
}

// Rule 6. Each take's file is either played or called unused, and no other file is called unused.
spec fn tells_unused_from_played(tables: Tables, takes: [Take]) -> Bool {
  (every logged in takes {
    (any row in tables.audio_map { row.get(Int(MapColumn.file)) == logged.file })
      != (any row in tables.unused_takes { row.get(Int(UnusedColumn.file)) == logged.file })
  })
    and every row in tables.unused_takes {
      any logged in takes {
        row.get(Int(UnusedColumn.file)) == logged.file
          and shows(row, Int(UnusedColumn.character), logged.wording)
      }
    }
}

// Rule 3. The map only has a code and number that the log rejects if that very file is approved.
// Any file that isn't logged has a code and number that the log doesn't have at all.
pub spec fn plays_no_rejected_copy(tables: Tables, log: [Take]) -> Bool {
  every row in tables.audio_map {
    row.size == map_width
      and (is_cleared(row[Int(MapColumn.file)], log)
        or has_unlogged_tag(row[Int(MapColumn.file)], log))
  }
}

spec fn is_cleared(file: Str, log: [Take]) -> Bool {
  any logged in log {
    logged.file == file and (logged.status is :approved or has_no_rejected_copy(logged, log))
  }
}

spec fn has_unlogged_tag(file: Str, log: [Take]) -> Bool {
  Tag.of(file) returns _ and Tag.of(file) is some(tag) and tag.is_unlogged(log)
}

// Rule 10. Each file in the map was seen in the audio folder, and wasn't empty.
pub spec fn plays_only_what_is_there(tables: Tables, entries: [Entry]) -> Bool {
  every row in tables.audio_map {
    row.size == map_width and is_there(row[Int(MapColumn.file)], entries)
  }
}

// Rules 1 to 3, as the app sees a flat map. Whichever take of that name was copied into its folder,
// the child hears the row's own clip, and not a rejected take.
spec fn plays_the_right_take_by_name(flat: Rows, cues: [Cue], takes: [Take]) -> Bool {
  every row in flat {
    any cue in cues {
      shows(row, Int(MapColumn.character), cue.wording)
        and row[Int(MapColumn.line)] == cue.line
        and row[Int(MapColumn.items)] == cue.items
        and every copied in takes {
          if flat_map.is_name_of(row[Int(MapColumn.file)], copied.file) and not copied.is_missing {
            copied.clip == cue.clip and copied.status is not :rejected
          }
        }
    }
  }
}

// Rule 9. Each row's name has its clip's code, and a number that nothing has with that code.
pub spec fn offers_only_new_names(
  tables: Tables,
  cues: [Cue],
  log: [Take],
  entries: [Entry],
) -> Bool {
  every _, rows in tables.recording_lists {
    every row in rows {
      row.size == named_list_width and any cue in cues {
        asks_for(row, cue) and any tag: Tag {
          is_name_for(row[Int(ListColumn.save_as)], cue, tag) and is_new(tag, log, entries)
        }
      }
    }
  }
}

spec fn is_new(tag: Tag, log: [Take], entries: [Entry]) -> Bool {
  tag.is_unlogged(log)
    and every entry in entries { Tag.of(entry.path) returns _ and Tag.of(entry.path) != tag }
}

spec fn is_recorded(clip: Clip, takes: [Take]) -> Bool {
  any logged in takes {
    logged.status is not :rejected and not logged.is_missing and logged.clip == clip
  }
}

// Whether the cells in a row of a recording list read as this clip.
spec fn lists(row: [Text], clip: Clip) -> Bool {
  opaque

  if not has_list_width(row) { return false }
  wording = Wording {
    character: row[Int(ListColumn.character)],
    language: row[Int(ListColumn.language)],
    delivery: row[Int(ListColumn.delivery)],
    text: row[Int(ListColumn.text)],
  }

  wording.reads_as(clip)
}
