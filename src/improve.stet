// Looks for few pedals where there are too many possibilities to try them all.
//
// It starts from ties that work and takes a pedal away. Then it keeps swapping the least useful
// pedal for a new one, until all the lifts can be made again. A lift that's left out gains weight
// at each swap, which drives the search out of most dead ends. From the rest, it starts again.
import random
import ./masks { Mask, is_within }
import ./structures

// Making a list takes about as long as this many comparisons.
const steps_per_list = 20

const swaps_before_restart = 5_000

type Walk { lifts: [Mask], weights: List<Int>, ties: List<Mask>, rng: random.Rng, steps_left: Int }

// The ties that have at least the shafts of `low`, and at most those of `high`.
data Span { low: Mask, high: Mask }

fn Span.narrowed_to(self, other: Span) -> Span {
  Span { low: @low | other.low, high: @high & other.high }
}

fn Span.is_possible(self) -> Bool { is_within(@low, @high) }

type OutOfSteps {}

// Returns ties that make all the lifts. It stops when it's down to `floor` pedals, or has used up
// its steps.
pub fn few_ties(lifts: [Mask], floor: Size, steps: Int) -> List<Mask> {
  require floor >= 1
  proved require not lifts.has(0)
  claim masks.can_make_all(result, lifts) and result.size <= lifts.size

  start = starting_ties(lifts)
  var best = start
  var walk = Walk { lifts, weights: [], ties: [], rng: random.new(1), steps_left: steps }
  while best.size > floor {
    invariant walk.lifts == lifts and masks.can_make_all(best, lifts)

    walk.ties = start
    walk.weights = List.filled(lifts.size, 1)
    while best.size > floor {
      is_dropped = walk.drop_a_pedal() catch OutOfSteps {} { return best }
      if not is_dropped { break }
      if walk.ties.size < best.size { best = walk.ties }
    }
  }

  best
}

// Either each lift has its pedal, or one foot works the first shafts and the other foot the rest.
fn starting_ties(lifts: [Mask]) -> List<Mask> {
  proved require not lifts.has(0)
  claim masks.can_make_all(result, lifts) and result.size <= lifts.size

  var best = copy lifts
  for split in 1..masks.capacity {
    ties = structures.split_ties(lifts, (u64(1) << split) - 1)
    if ties.size < best.size { best = ties }
  }

  best
}

// Returns true if it finds ties that make all the lifts with one pedal less.
fn Walk.drop_a_pedal(edit self) -> Bool {
  claim @lifts == old @lifts
  claim if succeeds and result { masks.can_make_all(@ties, @lifts) }

  for _ in 0..swaps_before_restart {
    @remove_pedal()
    @retie_pedal()
    missing = @missing_lifts()
    if missing.is_empty() { return true }

    for lift in missing { @weights[lift] += 1 }
    @add_pedal(missing)
  }

  false
}

fn Walk.spend(edit self, steps: Int) {
  if steps > @steps_left { fail OutOfSteps {} }
  @steps_left -= steps
}

// The pedals that pull no shaft outside this lift.
fn Walk.pedals_within(edit self, lift: Mask) -> List<Size> {
  var within = List<Size>()
  for pedal, tie in @ties {
    if is_within(tie, lift) { within.push(pedal) }
  }

  @spend(steps_per_list + @ties.size + within.size * within.size)
  within
}

// Returns the pedals that a lift can't do without, or none if it can't be made at all.
fn Walk.vital_pedals(edit self, lift: Mask) -> List<Size>? {
  claim if succeeds and result is not none { masks.can_make(@ties, lift) }

  within = @pedals_within(lift)
  var vital: List<Size>? = none
  for at, left in within {
    for right in within[at..] {
      if @ties[left] | @ties[right] != lift { continue }
      if edit vital is some(pedals) {
        pedals.retain(pedal => pedal == left or pedal == right)
      } else {
        vital = if left == right { [left] } else { [left, right] }
      }
    }
  }

  vital
}

fn Walk.missing_lifts(edit self) -> List<Size> {
  claim if succeeds and result.is_empty() { masks.can_make_all(@ties, @lifts) }

  var missing = List<Size>()
  for at, lift in @lifts {
    if @vital_pedals(lift) is none { missing.push(at) }
  }

  missing
}

// Removes the pedal whose lifts weigh least. The newest is spared, or a swap could change nothing.
fn Walk.remove_pedal(edit self) {
  var losses = List.filled(@ties.size, 0)
  for at, lift in @lifts {
    vital = @vital_pedals(lift) else continue
    for pedal in vital { losses[pedal] += @weights[at] }
  }

  pedal = losses[..losses.size - 1].find_min_by(loss => loss) else panic("only one pedal is left")
  _ = @ties.remove(pedal)
}

// The new ties that would make this lift, either alone or with a pedal that's there.
fn Walk.spans_for(edit self, lift: Mask) -> List<Span> {
  within = @pedals_within(lift)
  within.map(partner => Span { low: lift & ~@ties[partner], high: lift })
    + [Span { low: lift, high: lift }]
}

// Adds a pedal that makes one of the missing lifts, chosen at random, and as many others as it
// can.
fn Walk.add_pedal(edit self, missing: [Size]) {
  var shuffled = copy missing
  @rng.shuffle(edit shuffled)
  choices = shuffled.map(lift => @spans_for(@lifts[lift]))

  var best = choices[0][0], best_gain = -1
  for first in choices[0] {
    var span = first, gain = 0
    for at in 1..shuffled.size {
      @spend(choices[at].size)
      other = choices[at].first_where(each => span.narrowed_to(each).is_possible()) else continue
      span = span.narrowed_to(other)
      gain += @weights[shuffled[at]]
    }

    if gain > best_gain or (gain == best_gain and @rng.below(2) == 0) {
      best = span
      best_gain = gain
    }
  }

  @ties.push(@either_end(best))
}

// Gives a random pedal the fewest or the most shafts that keep its lifts. No lift is lost by that,
// and a missing one may come within reach. Without this, the search often misses by many pedals.
fn Walk.retie_pedal(edit self) {
  pedal = @rng.below(@ties.size)
  var span = Span { low: 0, high: u64.max_value() }
  for lift in @lifts {
    if not is_within(@ties[pedal], lift) { continue }
    if lift == @ties[pedal] { return }

    @spend(@ties.size)
    partner = @ties.first_where(tie => tie | @ties[pedal] == lift) else continue
    span = span.narrowed_to(Span { low: lift & ~partner, high: lift })
  }

  if span.low != 0 { @ties[pedal] = @either_end(span) }
}

fn Walk.either_end(edit self, span: Span) -> Mask {
  if @rng.below(2) == 0 { span.low } else { span.high }
}
