// Looks for the fewest changed stories that account for a recording, and for rival accounts of it.
//
// A span is the stories between one sensor and the next below, and has that sensor's number.
// Where a story is within its span decides which patterns it changes, so each story is tried.
import math
import parallel
import ./fitting
import ./frame { Frame, Lanes }
import ./model { Evidence, Model, Sightings }

// Costs are in the units of a misfit, where 2 more means e times less likely. Each changed place
// has to earn its cost, and one that became stiffer has to earn more, as that's rare.
const place_cost = 10.0
const stiffening_cost = 20.0

// A change is placed in a span if every rival that spares the span costs this much more,
// which is odds of 400 to 1.
const min_evidence = 12.0

// The search ends when it can't save this much.
const min_saving = 0.1

// A place is first tried with this size.
const first_size = 0.2

// `later` and `earlier` are the logarithm of how many times more flexible a span is than usual,
// apart from what the whole tower did. If it isn't placed, other stories may be what changed.
pub data Finding { earlier: List<F64>, later: F64, is_placed: Bool }

// The stories first..end of the frame, which are in one span.
data Place { span: Size, first: Size, end: Size }

// `size` is the logarithm of how many times more flexible the place has become.
data Change { place: Place, size: F64 }

// `shift` is what the whole tower's softening or stiffening adds to the logarithm of a frequency.
data Account { changes: List<Change>, shift: F64, cost: F64 }

// One recording to account for.
data Case { model: read Model, evidence: read Evidence }

// Returns a finding for the span below each sensor, or none if `later` has no modeled pattern.
pub fn assess(model: Model, earlier: [Sightings], later: Sightings) -> List<Finding>? {
  evidence = model.evidence(later)
  case = Case { model, evidence }
  best = case.best_account(case.fit([], try model.typical_shift(later)))
  placed = case.placed_spans(best)
  days = earlier.filter_map(it => (model.evidence(it), try model.typical_shift(it)))
  parallel.filled_by(model.frame.sensors.size, span => {
    var changes = copy best.changes
    if not changes.any(it => it.place.span == span) {
      changes.push(Change { place: whole_span(model.frame, span), size: 0.0 })
    }

    // The earlier recordings are measured at the same places, so that their spread is a fair one.
    unchanged = changes.map(it => Change { ..it, size: 0.0 })
    Finding {
      earlier: days.map(((day, shift)) => {
        account = Case { model, evidence: day }.fit(unchanged, shift)
        softening(model.frame, account, span)
      }),
      later: softening(model.frame, case.fit(changes, best.shift), span),
      is_placed: placed.has(span),
    }
  })
}

// The span after the last sensor's is what's above that sensor, which may be nothing.
fn whole_span(frame: Frame, span: Size) -> Place {
  Place {
    span,
    first: if span == 0 { 0 } else { frame.sensors[span - 1] + 1 },
    end: if span < frame.sensors.size { frame.sensors[span] + 1 } else { frame.stories.size },
  }
}

// Each story by itself, and each span as a whole.
fn places_in(frame: Frame) -> List<Place> {
  var places = List<Place>()
  for span in 0..=frame.sensors.size {
    whole = whole_span(frame, span)
    for first in whole.first..whole.end { places.push(Place { span, first, end: first + 1 }) }
    if whole.end - whole.first > 1 { places.push(whole) }
  }

  places
}

fn changed(frame: Frame, changes: [Change]) -> Frame {
  var result = copy frame
  for Change { place, size } in changes {
    factor = size.exp()
    for edit story in result.stories[place.first..place.end] { story.flexibility *= factor }
  }

  result
}

fn softening(frame: Frame, account: Account, span: Size) -> F64 {
  Place { first, end, .. } = whole_span(frame, span)
  after = changed(frame, account.changes)
  (
    math.sum_of(after.stories[first..end], story => story.flexibility)
      / math.sum_of(frame.stories[first..end], story => story.flexibility)
  ).ln()
}

// Keeps the places, and finds the sizes and the shift that fit best, starting from these.
fn Case.fit(self, start: [Change], shift: F64) -> Account {
  var guesses = List<Lanes>()
  fit = fitting.least_squares(start.map(it => it.size) + [shift], values => {
    @evidence.errors(
      changed(@model.frame, resized(start, values)),
      values[start.size],
      edit guesses,
    )
  })

  changes = resized(start, fit.values)
  cost = fit.misfit + math.sum_of(changes, it => it.cost())
  Account { changes, shift: fit.values[start.size], cost }
}

// Of two changes that fit alike, the smaller is the likelier.
fn Change.cost(self) -> F64 {
  place_cost + @size.abs() + if @size < 0.0 { stiffening_cost } else { 0.0 }
}

fn resized(changes: [Change], sizes: [F64]) -> List<Change> {
  List.filled_by(changes.size, i => Change { ..changes[i], size: sizes[i] })
}

// Adds the best of the places, again and again, for as long as that pays.
fn Case.grow(self, take account: Account, places: [Place]) -> Account {
  loop {
    unused = places.filter(place => not account.changes.any(it => it.place == place))
    tries = parallel.map(unused, place => {
      @fit(account.changes + [Change { place, size: first_size }], account.shift)
    })

    account = cheaper(tries, account) else return account
  }
}

fn cheaper(tries: [Account], than: Account) -> Account? {
  copy tries.filter(it => it.cost < than.cost - min_saving).min_by(it => it.cost)
}

// An early choice may only have stood in for later ones, so each is taken back and made again.
fn Case.best_account(self, unchanged: Account) -> Account {
  places = places_in(@model.frame)
  var best = @grow(unchanged, places)
  loop {
    tries = best.changes.map(dropped => {
      @grow(@fit(best.changes.filter(it => it.place != dropped.place), best.shift), places)
    })

    best = cheaper(tries, best) else return best
  }
}

// The softened spans that the recording can't be accounted for without. They end at the first
// that's in doubt, so that a lesser change never draws the engineer away from a worse one.
fn Case.placed_spans(self, best: Account) -> List<Size> {
  suspects = Set.of(best.changes.map(it => it.place.span)).keys()
  var placed = List<Size>()
  for span in suspects.sorted_by(it => -softening(@model.frame, best, it)) {
    if not (softening(@model.frame, best, span) > 0.0) { break }
    others = @fit(best.changes.filter(it => it.place.span != span), best.shift)
    rival = @grow(others, places_in(@model.frame).filter(place => place.span != span))
    if not (rival.cost - best.cost >= min_evidence) { break }
    placed.push(span)
  }

  placed
}
