// Lemmas that carry facts about a bare loom's setup over to another threading.
part of setup

proof fn plan_sorts_out_kinds(design: Grid, kinds: [Size], plan: Plan, loom_shafts: Int) {
  require groups_threads(kinds, design), plan.weaves(design), plan.shaft_count <= loom_shafts
  claim moves.is_sorted_out(kinds, plan.threading, loom_shafts)
}

// It doesn't matter which shafts the threads are on, so long as each pedal pulls the same ones.
proof fn same_pulls_weave_alike(design: Grid, plan: Plan, moved: Plan) {
  require plan.is_tidy(design)
  require moved.shed == plan.shed, moved.face == plan.face, moved.order == plan.order
  require moved.ties.size == plan.ties.size, moved.threading.size == plan.threading.size
  require every shaft in moved.threading { shaft < moved.shaft_count }
  require every pedal in 0..plan.ties.size {
    every thread, shaft in plan.threading {
      pedals.is_tied(moved.ties, pedal, moved.threading[thread])
        == pedals.is_tied(plan.ties, pedal, shaft)
    }
  }

  claim moved.weaves(design)
  claim every press in moved.order { press.is_simplest(moved.ties, moved.shaft_count) }

  // Every press pulls the same threads as before, so none has become a simpler way to make a row.
  prove every press: Press {
    every thread, shaft in plan.threading {
      press.pulls(moved.ties, moved.threading[thread]) == press.pulls(plan.ties, shaft)
    }
  }
}
