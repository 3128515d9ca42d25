// Shows that reading a recording list back gives each of the actor's clips to record once.
part of rules

spec fn is_read_back(actor: Str, rows: Rows, plan: Plan) -> Bool {
  (every row in rows {
    any clip, waiting in plan.to_record {
      waiting[0].actor == actor and asks_for(row, waiting[0]) and lists(row, clip)
    }
  })
    and (every clip, waiting in plan.to_record {
      waiting[0].actor != actor or any row in rows { lists(row, clip) }
    })
    and every at, row in rows {
      every clip: Clip {
        if lists(row, clip) {
          plan.to_record.get(clip) is some(waiting)
            and waiting[0].actor == actor
            and every other_at, other in rows { other_at == at or not lists(other, clip) }
        }
      }
    }
}

proof fn list_reads_back(actor: Str, rows: Rows, plan: Plan) {
  require is_list_for(actor, rows, plan)
  require every clip, waiting in plan.to_record { waiting[0].wording.reads_as(clip) }
  claim is_read_back(actor, rows, plan)

  prove every clips: List<Clip> {
    if lists_in_order(actor, rows, plan, clips) { is_read_back(actor, rows, plan) }
  } by {
    // A row has a cue's wording, so it reads as that cue's clip and as no other.
    prove every at, row in rows {
      lists(row, clips[at]) and every clip: Clip {
        if lists(row, clip) { clip == clips[at] }
      }
    }
  }
}
