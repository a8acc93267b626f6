// Surveys recordings on all cores. Each is cut into portions, which the cores take in order, so
// only a few recordings are in memory at once. Whichever core finishes a recording's last portion
// goes on to find its patterns, while the others begin the next recording.
import cores
import ./correlation { Unusable }
import ./source { Portion, Source }
import ./survey { Survey }

// A portion doesn't know its line numbers, so any other failure is `unknown`, and the caller finds
// the reason with `Source.survey`.
pub type Outcome = surveyed(Survey) | unusable(Unusable) | unknown

// The portions of one recording that have come in. Those from `wanted` on can't be used.
data Pile { portions: List<Portion?>, wanted: Size, waiting: Size }

type Piles { piles: List<Pile> }

locked port Shelf = Piles { is_wanted, put, give_up }

data Job { recording: Size, portion: Size }

fn Pile.new(count: Size) -> Pile {
  Pile { portions: List.filled_by(count, _ => none), wanted: count, waiting: count }
}

fn Piles.is_wanted(self, job: Job) -> Bool { job.portion < @piles[job.recording].wanted }

// Returns all of the recording's portions, if this is the last to come.
fn Piles.put(edit self, job: Job, take portion: Portion?) -> List<Portion?>? {
  edit pile = @piles[job.recording]
  if pile.wanted == 0 { return none }
  if portion is some(it) and not it.can_be_followed() {
    pile.wanted = min(pile.wanted, job.portion + 1)
  }

  pile.portions[job.portion] = portion
  pile.waiting -= 1
  if pile.waiting == 0 { replace(edit pile.portions, []) } else { none }
}

// Drops the recordings first..end.
fn Piles.give_up(edit self, first: Size, end: Size) {
  for edit pile in @piles[first..end] { pile = Pile.new(0) }
}

// If one of the first `vital` recordings fails, those after it needn't be surveyed, and their
// outcomes may be unknown.
pub fn survey_all(sources: [Source], vital: Size, portion_bytes: Size = 1 << 22) -> List<Outcome> {
  var jobs = List<Job>(), piles = List<Pile>()
  for recording, it in sources {
    count = it.portion_count(portion_bytes)
    for portion in 0..count { jobs.push(Job { recording, portion }) }
    piles.push(Pile.new(count))
  }

  var outcomes = List<Outcome>.filled(sources.size, :unknown)
  with Shelf = Piles { piles } {
    results = cores.map(jobs, job => {
      work_on(sources[job.recording], job, portion_bytes) catch failure {
        end = if job.recording < vital { sources.size } else { job.recording + 1 }
        Shelf.give_up(job.recording, end)
        if failure is Unusable(reason) { some(Outcome.unusable(reason)) } else { none }
      }
    })

    for i, job in jobs {
      if results[i] is some(found) { outcomes[job.recording] = found }
    }
  }

  outcomes
}

// Only the job that brings a recording's last portion has an outcome.
fn work_on(source: Source, job: Job, portion_bytes: Size) -> Outcome? {
  portion = if Shelf.is_wanted(job) { source.portion(job.portion, portion_bytes) } else { none }
  Outcome.surveyed(source.survey_from(try Shelf.put(job, portion)))
}
