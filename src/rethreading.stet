// Carries a setup over to the threading that's already on the loom.
//
// Pedals are found as for a bare loom, with one shaft for each kind of thread. Each is then tied to
// all the shafts that hold its kinds, so spreading a kind over several never takes more pedals.
part of setup

// Whether every way of weaving the design on this face, and on this loom's shafts, moves at least
// `count` threads of the warp.
spec fn needs_moves(design: Grid, face: Face, warp: [Size], loom_shafts: Int, count: Int) -> Bool {
  every plan: Plan {
    if plan.face == face and plan.shaft_count <= loom_shafts and plan.weaves(design) {
      moves.changes(as_numbered(warp, face), plan.threading) >= count
    }
  }
}

// The warp's shafts in the order of the design's threads. Turning the cloth over reverses them.
spec fn as_numbered(warp: [Size], face: Face) -> List<Size> {
  range_list(0, warp.size)
    .map(thread => warp[if face is :down { warp.size - 1 - thread } else { thread }])
}

// Returns a setup that moves the fewest threads. `fresh` is the one for a bare loom, and has to
// fit. `warp` has the shaft of each thread, from the seated weaver's right hand.
pub fn rethread(
  fresh: Setup,
  design: Grid,
  warp: [Size],
  loom_shafts: Size,
  loom_pedals: Int,
  steps: Int,
) -> Setup {
  proved require fresh.design == design and fresh.moves_from is none
  proved require fresh.plan.shaft_count <= loom_shafts and fresh.plan.ties.size <= loom_pedals
  proved require warp.size == design.thread_count and every shaft in warp { shaft < loom_shafts }
  spec moved = moves.changes(as_numbered(warp, result.plan.face), result.plan.threading)
  spec has_few_rows_down =
    has_few_rows(design.rows, pulled_mark(fresh.plan.shed, :down), loom_pedals)
  claim result.design == design and result.plan.shed == fresh.plan.shed
  claim result.plan.shaft_count <= loom_shafts and result.plan.ties.size <= loom_pedals

  // The moves start from what's on the loom, and no fewer would do for the face that's given.
  claim result.moves_from is some(before) and before == as_numbered(warp, result.plan.face)
  claim needs_moves(design, result.plan.face, warp, loom_shafts, moved)
  claim moves.go_together(
    fresh.plan.threading,
    as_numbered(warp, result.plan.face),
    result.plan.threading,
  )

  // The face is only changed to save moves. Otherwise each row keeps its pedals.
  claim if result.why_face_down is :fewer_moves(count) {
    fresh.plan.face is :up and moved < count and needs_moves(design, :up, warp, loom_shafts, count)
  } else {
    result.plan.face == fresh.plan.face
      and result.why_face_down == fresh.why_face_down
      and result.plan.order == fresh.plan.order
      and result.plan.ties.size == fresh.plan.ties.size
  }

  // If face down has a pedal for each different row, it's never passed over for more moves.
  claim if has_few_rows_down { needs_moves(design, :down, warp, loom_shafts, moved) }

  // A loom with a pedal for each different row is still never asked for two at once.
  claim if result.plan.face != fresh.plan.face and has_few_rows_down {
    every press in result.plan.order { press is not :two(_, _) }
  }

  (before, after) = fresh.fewest_moves(fresh.plan.face, warp, loom_shafts)

  // If it's face down already, face up has too many pedals.
  if fresh.plan.face is :up {
    face_up_moves = moves.count(before, after)
    (turned, turned_after) = fresh.fewest_moves(:down, warp, loom_shafts)
    if moves.count(turned, turned_after) < face_up_moves
        and face_down_plan(design, fresh.plan, loom_pedals, steps) is some(plan) {
      return carried_over(fresh, plan, :fewer_moves(face_up_moves), turned, turned_after)
    }
  }

  carried_over(fresh, fresh.plan, fresh.why_face_down, before, after)
}

// Returns the shaft of each of the design's threads, before and after the moves for this face.
fn Setup.fewest_moves(
  self,
  face: Face,
  warp: [Size],
  loom_shafts: Size,
) -> (List<Size>, List<Size>) {
  proved require @moves_from is none and warp.size == @plan.threading.size
  proved require every shaft in warp { shaft < loom_shafts }
  claim result.0 == as_numbered(warp, face)
  claim moves.is_sorted_out(@plan.threading, result.1, loom_shafts)
  claim moves.go_together(@plan.threading, result.0, result.1)
  claim needs_moves(@design, face, warp, loom_shafts, moves.changes(result.0, result.1))

  before = in_design_order(warp, face)
  after = moves.fewest(@plan.threading, @plan.shaft_count, before, loom_shafts)
  prove every plan: Plan {
    if plan.shaft_count <= loom_shafts and plan.weaves(@design) {
      moves.is_sorted_out(@plan.threading, plan.threading, loom_shafts)
    }
  } by {
    plan_sorts_out_kinds(@design, @plan.threading, plan, loom_shafts)
  }

  (before, after)
}

// Returns none if the face-down setup has too many pedals.
fn face_down_plan(design: Grid, face_up: Plan, loom_pedals: Int, steps: Int) -> Plan? {
  proved require is_grouped(face_up.threading, face_up.shaft_count, design)
  claim if result is some(plan) {
    plan.shed == face_up.shed
      and plan.face is :down
      and plan.ties.size <= loom_pedals
      and plan.is_tidy(design)
  }

  claim if has_few_rows(design.rows, pulled_mark(face_up.shed, :down), loom_pedals) {
    result is some(plan) and every press in plan.order { press is not :two(_, _) }
  }

  // The search can end once it has ruled out the loom's pedals. No setup has more than one a row.
  too_many = Size(min(loom_pedals, design.rows.size) + 1)
  goal = Goal { loom_pedals, steps, to_beat: too_many }
  Plan { threading, shaft_count, shed, .. } = face_up
  plan = plan_face(design, threading, shaft_count, shed, :down, goal).plan
  if plan.ties.size <= loom_pedals { plan } else { none }
}

// Face up, the design's thread 1 is at the right hand. Face down, it's at the left.
fn in_design_order(warp: [Size], face: Face) -> List<Size> {
  claim result == as_numbered(warp, face)

  match face {
    :up => copy warp
    :down => warp.reversed()
  }
}

// Returns the setup in which each pedal pulls the same threads as in the plan, on other shafts.
fn carried_over(
  fresh: Setup,
  plan: Plan,
  why_face_down: FaceDownReason?,
  take before: List<Size>,
  threading: [Size],
) -> Setup {
  proved require fresh.moves_from is none and plan.is_tidy(fresh.design)
  proved require moves.is_sorted_out(fresh.plan.threading, threading, moves.max_loom_shafts)
  proved require before.size == threading.size
  proved require if why_face_down is :fewer_moves(count) {
    plan.face is :down and moves.changes(before, threading) < count
  } else {
    why_face_down == fresh.why_face_down
      and plan.face == fresh.plan.face
      and plan.ties.size == fresh.plan.ties.size
  }

  claim result.design == fresh.design
    and result.why_face_down == why_face_down
    and result.moves_from == before
  claim result.plan.shed == plan.shed
    and result.plan.face == plan.face
    and result.plan.order == plan.order
    and result.plan.ties.size == plan.ties.size
  claim result.plan.threading == threading and threading.has(result.plan.shaft_count - 1)

  shaft_count = 1 + (threading.max() else panic("a design has threads"))
  a_thread_on = List.filled_by(shaft_count, shaft => threading.find(shaft))
  ties = plan.ties.map(tie => {
    a_thread_on.map(found => found is some(thread) and tie[plan.threading[thread]])
  })

  prove every thread, shaft in threading {
    a_thread_on[shaft] is some(first) and plan.threading[first] == plan.threading[thread]
  }

  moved = Plan { ..plan, shaft_count, threading, ties }
  proof same_pulls_weave_alike(fresh.design, plan, moved)

  Setup {
    design: fresh.design,
    plan: moved,
    shafts_in_use: a_thread_on.count(found => found is not none),
    pedal_floor: fresh.pedal_floor,
    why_face_down,
    moves_from: before,
  }
}
