// Lemmas that carry facts from a design's different lifts to its rows, and from shafts to threads.
part of setup

// Pedals that are met in order among the different lifts are met in order among all the rows.
proof fn rows_meet_in_order(kinds: [Press], kind_of: [Size], rows: [Press], pedal_count: Int) {
  require pedals.are_met_in_order(kinds, pedal_count), rows.size == kind_of.size
  require every row in 0..rows.size {
    kind_of[row] < kinds.size and rows[row] == kinds[kind_of[row]]
  }

  require every kind in 0..kinds.size { kind_of.has(kind) }
  require every row in 0..rows.size {
    every kind in 0..kind_of[row] {
      any earlier in 0..row { kind_of[earlier] == kind }
    }
  }

  claim pedals.are_met_in_order(rows, pedal_count)

  prove every row in 0..rows.size {
    every pedal in 1..pedal_count {
      if rows[row].has(pedal) {
        any earlier in 0..=row { rows[earlier].has(pedal - 1) }
      }
    }
  } by {
    prove every kind in 0..=kind_of[row] {
      any earlier in 0..=row { rows[earlier] == kinds[kind] }
    }
  }
}

proof fn few_rows_have_few_lifts(rows: [List<Bool>], kinds: [List<Bool>], count: Int) {
  require has_few_rows(rows, true, count), kinds.all_distinct(kind => kind)
  require every kind in kinds { rows.has(kind) }
  claim kinds.count(kind => kind.has(true)) <= count

  pulling = kinds.filter(kind => kind.has(true))
  prove every listed: List<List<Bool>> {
    if lists_rows_with(listed, rows, true) { pulling.size <= listed.size }
  } by {
    pigeonhole(pulling, kind => kind, listed)
  }
}

// Whether `lifts` has the threads that show this mark in the design, with one column for each
// shaft, and no shaft is empty.
spec fn is_threaded(design: Grid, mark: Bool, threading: [Size], lifts: Grid) -> Bool {
  threading.size == design.thread_count
    and lifts.rows.size == design.rows.size
    and (every shaft in threading { shaft < lifts.thread_count })
    and (every shaft in 0..lifts.thread_count { threading.has(shaft) })
    and every row in 0..design.rows.size {
      every thread in 0..design.thread_count {
        lifts.rows[row][threading[thread]] == (design.rows[row][thread] == mark)
      }
    }
}

spec fn first_thread(threading: [Size], shaft: Int) -> Int {
  claim if threading.any(each => each == shaft) {
    0 <= result < threading.size and threading[result] == shaft
  }

  threading.find_where(each => each == shaft) else 0
}

// Whether the first thread of each shaft has this mark in a row of crossings.
spec fn on_shafts(row: [Bool], mark: Bool, threading: [Size], shaft_count: Size) -> List<Bool> {
  range_list(0, shaft_count).map(shaft => row.get(first_thread(threading, shaft)) == mark)
}

proof fn shafts_add_no_rows(design: Grid, mark: Bool, threading: [Size], lifts: Grid, count: Int) {
  require is_threaded(design, mark, threading, lifts), has_few_rows(design.rows, mark, count)
  claim has_few_rows(lifts.rows, true, count)

  prove every row in 0..lifts.rows.size {
    lifts.rows[row] == on_shafts(design.rows[row], mark, threading, lifts.thread_count)
      and if lifts.rows[row].has(true) { design.rows[row].has(mark) }
  }

  prove every listed: List<List<Bool>> {
    if listed.size <= count and lists_rows_with(listed, design.rows, mark) {
      has_few_rows(lifts.rows, true, count)
    }
  } by {
    prove lists_rows_with(
      listed.map(row => on_shafts(row, mark, threading, lifts.thread_count)),
      lifts.rows,
      true,
    )
  }
}

// A plan may thread the loom in any way, but its pedals still have to make our lifts.
proof fn plan_makes_lifts(design: Grid, threading: [Size], lifts: Grid, plan: Plan, floor: Int) {
  require is_threaded(design, pulled_mark(plan.shed, plan.face), threading, lifts),
    plan.weaves(design)
  require pedals.take_at_least(lifts.rows, lifts.thread_count, floor)
  claim plan.ties.size >= floor

  shafts =
    range_list(0, lifts.thread_count).map(shaft => plan.threading[first_thread(threading, shaft)])
  ties = range_list(0, plan.ties.size)
    .map(pedal => shafts.map(shaft => pedals.is_tied(plan.ties, pedal, shaft)))
  prove every row in 0..lifts.rows.size { plan.order[row].makes(ties, lifts.rows[row]) }
}

// A plan can't put threads that rise in different ways on one shaft.
proof fn plan_keeps_threads_apart(design: Grid, threading: [Size], shaft_count: Size, plan: Plan) {
  require plan.weaves(design), threading.size == design.thread_count
  require every shaft in 0..shaft_count { threading.has(shaft) }
  require every a in 0..threading.size {
    every b in 0..threading.size {
      if rise_together(design, a, b) { threading[a] == threading[b] }
    }
  }

  claim plan.shaft_count >= shaft_count

  prove every a in 0..threading.size {
    every b in 0..threading.size {
      if plan.threading[a] == plan.threading[b] { rise_together(design, a, b) }
    }
  }

  shafts =
    range_list(0, shaft_count).map(shaft => Int(plan.threading[first_thread(threading, shaft)]))
  pigeonhole_in_range(shafts, shaft => shaft, 0, plan.shaft_count)
}
