// Carries a setup over to the threading that's already on the loom.
//
// Pedals are found as for a bare loom, with one shaft for each kind of thread. Each is then tied to
// all the shafts that hold its kinds, so spreading a kind over several never takes more pedals.
part of setup

// What changes on a loom that was already threaded.
pub data Rethreading {
  before: List<Size>,  // the shaft that each of the design's threads was on
}

// Returns a setup that moves the fewest threads. `fresh` is the one for a bare loom, and has to
// fit. `warp` has the shaft of each thread, from the seated weaver's right hand.
pub fn rethread(fresh: Setup, warp: [Size], loom_shafts: Size) -> Setup {
  before = in_design_order(warp, fresh.face)
  after = moves.fewest(fresh.threading, fresh.shaft_count, before, loom_shafts)
  carried_over(fresh, fresh.plan(), after, Rethreading { before })
}

// Face up, the design's thread 1 is at the right hand. Face down, it's at the left.
fn in_design_order(warp: [Size], face: Face) -> List<Size> {
  match face {
    :up => copy warp
    :down => warp.reversed()
  }
}

fn Setup.plan(self) -> Plan {
  Plan { face: @face, shaft_count: @shaft_count, threading: @threading, ties: @ties, order: @order }
}

// Returns the setup in which each pedal raises the same threads as in the plan, on other shafts.
fn carried_over(
  fresh: Setup,
  plan: Plan,
  threading: [Size],
  take rethreading: Rethreading,
) -> Setup {
  shaft_count = 1 + (threading.max() else panic("a design has threads"))
  a_thread_on = List.filled_by(shaft_count, shaft => threading.find(shaft))
  ties = plan.ties.map(tie => {
    a_thread_on.map(found => found is some(thread) and tie[plan.threading[thread]])
  })

  Setup {
    design: fresh.design,
    face: plan.face,
    shaft_count,
    shafts_in_use: a_thread_on.count(found => found is not none),
    threading,
    ties,
    order: plan.order,
    pedal_floor: fresh.pedal_floor,
    face_up_pedals: fresh.face_up_pedals,
    rethreading,
  }
}
