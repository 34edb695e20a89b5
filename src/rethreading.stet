// Carries a setup over to the threading that's already on the loom.
//
// Pedals are found as for a bare loom, with one shaft for each kind of thread. Each is then tied to
// all the shafts that hold its kinds, so spreading a kind over several never takes more pedals.
part of setup

// What changes on a loom that was already threaded.
pub data Rethreading {
  before: List<Size>,    // the shaft that each of the design's threads was on
  face_up_moves: Size?,  // how many threads face up would move, if that's why it's face down
}

// Returns a setup that moves the fewest threads. `fresh` is the one for a bare loom, and has to
// fit. `warp` has the shaft of each thread, from the seated weaver's right hand.
pub fn rethread(
  fresh: Setup,
  design: Grid,
  warp: [Size],
  loom_shafts: Size,
  loom_pedals: Int,
  steps: Int,
) -> Setup {
  (before, after) = fresh.fewest_moves(fresh.face, warp, loom_shafts)

  // If it's face down already, face up has too many pedals.
  if fresh.face is :up {
    face_up_moves = moves.count(before, after)
    (turned, turned_after) = fresh.fewest_moves(:down, warp, loom_shafts)
    if moves.count(turned, turned_after) < face_up_moves
        and face_down_plan(design, loom_pedals, steps) is some(plan) {
      return carried_over(fresh, plan, turned_after, Rethreading { before: turned, face_up_moves })
    }
  }

  carried_over(fresh, fresh.plan(), after, Rethreading { before, face_up_moves: none })
}

// Returns the shaft of each of the design's threads, before and after the moves for this face.
fn Setup.fewest_moves(
  self,
  face: Face,
  warp: [Size],
  loom_shafts: Size,
) -> (List<Size>, List<Size>) {
  before = in_design_order(warp, face)
  after = moves.fewest(@threading, @shaft_count, before, loom_shafts)
  (before, after)
}

// Returns none if the face-down setup has too many pedals.
fn face_down_plan(design: Grid, loom_pedals: Int, steps: Int) -> Plan? {
  shafts = groups.group(design.transposed().rows)

  // The search can end once it has ruled out the loom's pedals. No setup has more than one a row.
  too_many = Size(min(loom_pedals, design.rows.size) + 1)
  Pedaling { ties, presses } =
    take pedal_face(design, shafts, :down, loom_pedals, steps, too_many).pedaling
  if ties.size > loom_pedals { return none }

  Plan {
    face: :down,
    shaft_count: shafts.kinds.size,
    threading: shafts.kind_of,
    ties,
    order: presses,
  }
}

// Face up, the design's thread 1 is at the right hand. Face down, it's at the left.
fn in_design_order(warp: [Size], face: Face) -> List<Size> {
  match face {
    :up => copy warp
    :down => warp.reversed()
  }
}

fn Setup.plan(self) -> Plan {
  Plan { face: @face, shaft_count: @shaft_count, threading: @threading, ties: @ties, order: @order }
}

// Returns the setup in which each pedal raises the same threads as in the plan, on other shafts.
fn carried_over(
  fresh: Setup,
  plan: Plan,
  threading: [Size],
  take rethreading: Rethreading,
) -> Setup {
  shaft_count = 1 + (threading.max() else panic("a design has threads"))
  a_thread_on = List.filled_by(shaft_count, shaft => threading.find(shaft))
  ties = plan.ties.map(tie => {
    a_thread_on.map(found => found is some(thread) and tie[plan.threading[thread]])
  })

  Setup {
    design: fresh.design,
    face: plan.face,
    shaft_count,
    shafts_in_use: a_thread_on.count(found => found is not none),
    threading,
    ties,
    order: plan.order,
    pedal_floor: fresh.pedal_floor,
    face_up_pedals: fresh.face_up_pedals,
    rethreading,
  }
}
