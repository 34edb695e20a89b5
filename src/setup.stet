// Compiles a design into a loom's setup, and weaves a setup back into cloth.
part rethreading, proofs/rethreading, proofs/setup

import ./grid { Grid }
import ./groups
import ./moves
import ./pedals { Press }
import ./search { Goal }

// Which way the cloth's face is turned on the loom.
pub type Face = up | down

// Whether a thread is over a row on the cloth's face, given whether it rose on the loom.
spec fn Face.shows(self, has_risen: Bool) -> Bool {
  match self {
    :up => has_risen
    :down => not has_risen
  }
}

// Whether the loom's pedals pull their shafts up or down.
pub type Shed = rising | sinking

// Whether a shaft is up for a row, given whether a pedal pulls it.
spec fn Shed.has_up(self, is_pulled: Bool) -> Bool {
  match self {
    :rising => is_pulled
    :sinking => not is_pulled
  }
}

// Whether a thread that's pulled is over the row on the cloth's face.
fn pulled_mark(shed: Shed, face: Face) -> Bool {
  claim result == face.shows(shed.has_up(true))

  (shed is :rising) == (face is :up)
}

// Any way at all of setting up a loom. A Setup holds ours, and claims compare that with the others.
// So a plan may be for either shed, may weave either face up, may have spare shafts and pedals, in
// any order, and may put threads that are alike on different shafts.
pub data Plan {
  shed: Shed,
  face: Face,
  shaft_count: Size,
  threading: List<Size>,   // the shaft of each thread
  ties: List<List<Bool>>,  // for each pedal, whether it pulls each shaft
  order: List<Press>,      // the pedals of each row
}

// Whether a weaver who follows this plan gets every crossing of the design.
pub spec fn Plan.weaves(self, design: Grid) -> Bool {
  @threading.size == design.thread_count
    and @order.size == design.rows.size
    and (every shaft in @threading { shaft < @shaft_count })
    and (every press in @order { press.needs_only(@ties.size) })
    and every row in 0..design.rows.size {
      every thread in 0..design.thread_count {
        @face.shows(@shed.has_up(@order[row].pulls(@ties, @threading[thread])))
          == design.rows[row][thread]
      }
    }
}

// Whether this plan weaves the design as `compile` would, with one shaft for each kind of thread.
spec fn Plan.is_tidy(self, design: Grid) -> Bool {
  @weaves(design)
    and is_grouped(@threading, @shaft_count, design)
    and (every tie in @ties { tie.size == @shaft_count })
    and (every press in @order { press.is_simplest(@ties, @shaft_count) })
    and pedals.are_met_in_order(@order, @ties.size)
}

pub spec fn needs_shafts(design: Grid, count: Int) -> Bool {
  every plan: Plan {
    if plan.weaves(design) { plan.shaft_count >= count }
  }
}

pub spec fn needs_pedals(design: Grid, count: Int) -> Bool {
  every plan: Plan {
    if plan.weaves(design) { plan.ties.size >= count }
  }
}

// Why a setup is woven face down. Each case holds how many face up would take.
pub type FaceDownReason = fewer_pedals(Size) | fewer_moves(Size)

// The plan that was chosen for a design, and what the weaver is told about it. The plan's shafts go
// up to the last that has threads.
pub type Setup {
  pub readonly design: ProofOnly<Grid>,
  pub readonly plan: Plan,
  pub readonly shafts_in_use: Size,             // how many have threads
  pub readonly pedal_floor: Size,               // no setup has fewer, on either face
  pub readonly why_face_down: FaceDownReason?,  // none if it's face up
  pub readonly moves_from: List<Size>?,         // each thread's old shaft, or none on a bare loom
}
  claim @plan.threading.size > 0 and @plan.order.size > 0
  claim every shaft in @plan.threading { shaft < @plan.shaft_count }
  claim every tie in @plan.ties { tie.size == @plan.shaft_count }
  claim every press in @plan.order { press.needs_only(@plan.ties.size) }
  claim pedals.are_met_in_order(@plan.order, @plan.ties.size)
  // It weaves its design, which can't be woven with fewer pedals than the floor. From a bare loom,
  // it can't be woven with fewer shafts either.
  claim @plan.weaves(@design)
  claim if @moves_from is none { needs_shafts(@design, @plan.shaft_count) }
  claim needs_pedals(@design, @pedal_floor) and @pedal_floor <= @plan.ties.size
  // From a bare loom, threads that are alike share a shaft, and no shaft is empty.
  claim if @moves_from is some(before) {
    before.size == @plan.threading.size
  } else {
    is_grouped(@plan.threading, @plan.shaft_count, @design) and @shafts_in_use == @plan.shaft_count
  }
  // A shaft without threads isn't counted, and is tied to no pedal.
  claim @shafts_in_use
    == range_list(0, @plan.shaft_count).count(shaft => @plan.threading.has(shaft))
  claim every tie in @plan.ties {
    every shaft, is_tied in tie { not is_tied or @plan.threading.has(shaft) }
  }
  // A row takes no pedal if nothing is pulled, one if one will do, and otherwise the lowest pair.
  claim every press in @plan.order { press.is_simplest(@plan.ties, @plan.shaft_count) }
  // It's face down only if that saves moves or pedals.
  claim (@plan.face is :down) == (@why_face_down is not none)
  claim if @why_face_down is :fewer_pedals(count) { @plan.ties.size < count }
  claim if @why_face_down is :fewer_moves(count) {
    @moves_from is some(before) and moves.changes(before, @plan.threading) < count
  }

// Whether a thread is over a row on the cloth's face, for a weaver who follows this setup.
fn Setup.is_over(self, row: Size, thread: Size) -> Bool {
  @plan.order[row].is_pulling(@plan.ties, @plan.threading[thread])
    == pulled_mark(@plan.shed, @plan.face)
}

// Rebuilds the cloth's face from the setup alone.
pub fn Setup.weave(self) -> Grid {
  claim result.rows == @design.rows
  claim result.rows.size == @plan.order.size and result.thread_count == @plan.threading.size
  claim every row in 0..@plan.order.size {
    every thread in 0..@plan.threading.size { result.rows[row][thread] == @is_over(row, thread) }
  }

  Grid.new(@plan.order.size, @plan.threading.size, (row, thread) => @is_over(row, thread))
}

spec fn lists_rows_with(listed: [List<Bool>], rows: [List<Bool>], mark: Bool) -> Bool {
  every row in rows {
    if row.has(mark) { listed.has(row) }
  }
}

// Whether there are at most `count` different rows, leaving out those that lack this mark.
spec fn has_few_rows(rows: [List<Bool>], mark: Bool, count: Int) -> Bool {
  any listed: List<List<Bool>> { listed.size <= count and lists_rows_with(listed, rows, mark) }
}

// Returns each row's lift: the shafts whose threads have this mark in it.
fn lifts_of_rows(design: Grid, threading: [Size], shaft_count: Size, mark: Bool) -> Grid {
  proved require is_grouped(threading, shaft_count, design)
  claim result.thread_count == shaft_count and is_threaded(design, mark, threading, result)

  var a_thread_on = List.filled(shaft_count, Size(0))
  for thread, shaft in threading {
    invariant every done in threading[..thread] { threading.get(a_thread_on[done]) == done }

    a_thread_on[shaft] = thread
  }

  Grid.new(
    design.rows.size,
    shaft_count,
    (row, shaft) => design.rows[row][a_thread_on[shaft]] == mark,
  )
}

// No plan for the same shed and face has fewer pedals than `floor`.
data FacePlan { plan: Plan, floor: Size }

// Finds the pedals that weave the design on this threading, with its face turned this way.
fn plan_face(
  design: Grid,
  threading: [Size],
  shaft_count: Size,
  shed: Shed,
  face: Face,
  goal: Goal,
) -> FacePlan {
  proved require is_grouped(threading, shaft_count, design)
  claim result.plan.shed == shed and result.plan.face == face
  claim result.plan.threading == threading and result.plan.shaft_count == shaft_count
  claim result.plan.is_tidy(design)
  claim every other: Plan {
    if pulled_mark(other.shed, other.face) == pulled_mark(shed, face) and other.weaves(design) {
      other.ties.size >= result.floor
    }
  }

  claim if has_few_rows(design.rows, pulled_mark(shed, face), goal.loom_pedals) {
    result.plan.ties.size <= goal.loom_pedals
      and every press in result.plan.order { press is not :two(_, _) }
  }

  mark = pulled_mark(shed, face)
  row_lifts = lifts_of_rows(design, threading, shaft_count, mark)
  lifts = groups.group(row_lifts.rows)
  proof if has_few_rows(design.rows, mark, goal.loom_pedals) {
    shafts_add_no_rows(design, mark, threading, row_lifts, goal.loom_pedals)
    few_rows_have_few_lifts(row_lifts.rows, lifts.kinds, goal.loom_pedals)
  }

  found = search.choose_pedals(lifts.kinds, shaft_count, goal)
  order = lifts.kind_of.map(lift => found.pedaling.presses[lift])
  proof rows_meet_in_order(found.pedaling.presses, lifts.kind_of, order, found.pedaling.ties.size)
  prove every other: Plan {
    if pulled_mark(other.shed, other.face) == mark and other.weaves(design) {
      other.ties.size >= found.floor
    }
  } by {
    plan_makes_lifts(design, threading, row_lifts, other, found.floor)
  }

  plan = Plan { shed, face, shaft_count, threading, ties: found.pedaling.ties, order }
  FacePlan { plan, floor: found.floor }
}

spec fn rise_together(design: Grid, a: Int, b: Int) -> Bool {
  every row in 0..design.rows.size { design.rows[row][a] == design.rows[row][b] }
}

// Whether threads share a shaft exactly when they rise together.
spec fn groups_threads(threading: [Size], design: Grid) -> Bool {
  threading.size == design.thread_count and every a in 0..threading.size {
    every b in 0..threading.size {
      (threading[a] == threading[b]) == rise_together(design, a, b)
    }
  }
}

// Whether there's one shaft for each kind of thread, and no other.
spec fn is_grouped(threading: [Size], shaft_count: Int, design: Grid) -> Bool {
  groups_threads(threading, design) and moves.are_all_met(threading, shaft_count)
}

// `steps` limits the search for pedals on each face. The setup may need more pedals than the loom
// has. Setup's own claims say that it weaves the design, and which threads share a shaft.
pub fn compile(design: Grid, loom_pedals: Int, steps: Int, shed: Shed = :rising) -> Setup {
  claim result.design == design and result.plan.shed == shed and result.moves_from is none

  // Shafts are numbered in the order that the threads first use them.
  claim every thread in 0..design.thread_count {
    every shaft in 0..result.plan.threading[thread] {
      any earlier in 0..thread { result.plan.threading[earlier] == shaft }
    }
  }

  // A loom with a pedal for each different row is never asked for two at once.
  claim if has_few_rows(design.rows, pulled_mark(shed, result.plan.face), loom_pedals) {
    every press in result.plan.order { press is not :two(_, _) }
  }

  // Face up comes first, but a loom with a pedal for each row on either face has enough.
  claim if result.why_face_down is some(reason) {
    reason is :fewer_pedals(count) and count > loom_pedals
  }

  claim if has_few_rows(design.rows, pulled_mark(shed, :up), loom_pedals) {
    result.plan.face is :up
  }

  claim every turned: Face {
    if has_few_rows(design.rows, pulled_mark(shed, turned), loom_pedals) {
      result.plan.ties.size <= loom_pedals
    }
  }

  shafts = groups.group(design.transposed().rows)
  (threading, shaft_count) = (shafts.kind_of, shafts.kinds.size)
  prove every other: Plan {
    if other.weaves(design) { other.shaft_count >= shaft_count }
  } by {
    plan_keeps_threads_apart(design, threading, shaft_count, other)
  }

  up = plan_face(design, threading, shaft_count, shed, :up, Goal { loom_pedals, steps })
  face_up_pedals = up.plan.ties.size

  // No number of pedals is ruled out until both faces have been tried.
  var plan = take up.plan, why_face_down: FaceDownReason? = none, pedal_floor: Size = 0
  if face_up_pedals > loom_pedals {
    goal = Goal { loom_pedals, steps, to_beat: face_up_pedals }
    down = plan_face(design, threading, shaft_count, shed, :down, goal)
    pedal_floor = min(up.floor, down.floor)
    if down.plan.ties.size < face_up_pedals {
      plan = down.plan
      why_face_down = :fewer_pedals(face_up_pedals)
    }
  }

  Setup {
    design: proof_only(design),
    plan,
    shafts_in_use: shaft_count,
    pedal_floor,
    why_face_down,
    moves_from: none,
  }
}
