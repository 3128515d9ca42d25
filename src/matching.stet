// Pairs the clips that the script needs with the takes in the log.
import ./clips { Clip, Take }

// Whether the take at one position in the log is at least as good as the one at another.
spec fn is_as_good(takes: [Take], at: Int, other: Int) -> Bool {
  if takes[at].status == takes[other].status { at >= other } else { takes[at].status is :approved }
}

// Returns the position of each clip's best take: its last approved one, or else its last
// unreviewed.
fn best_takes(takes: [Take]) -> Map<Clip, Size> {
  claim every clip, at in result {
    at < takes.size and takes[at].clip == clip and takes[at].status is not :rejected
  }

  claim every other in 0..takes.size {
    takes[other].status is :rejected
      or (result.get(takes[other].clip) is some(at) and is_as_good(takes, at, other))
  }

  var best = Map<Clip, Size>()
  for at, logged in takes {
    is_best = match logged.status {
      :approved => true
      :unreviewed => not (best.get(logged.clip) is some(held) and takes[held].status is :approved)
      :rejected => false
    }

    if is_best { best[logged.clip] = at }
  }

  best
}
