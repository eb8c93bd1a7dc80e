// The proof that a picture keeps the rules, if it shows the dense cells and a fair draft of the
// rest.

part of encoding

// Whether the entries are these cells, with their own counts.
spec fn are_entries_of(plan: Plan, counts: [u32], cells: [Int], entries: [Entry]) -> Bool {
  entries.size == cells.size and every i, cell in cells {
    plan.ranks.get(cell) == entries[i].rank
      and counts.get(cell) == entries[i].count
      and entries[i].count > 0
  }
}

// Whether the summary has the crowd's dense cells, and the draft is fair to everybody else.
spec fn is_summary_of(
  plan: Plan,
  counts: [u32],
  threshold: u32,
  summary: Summary,
  draft: Draft,
) -> Bool {
  are_counts_of(plan, counts)
    and are_entries_of(plan, counts, dense_cells(counts, threshold), summary.dense)
    and draft.is_fair(plan, ordinary_counts(counts, threshold))
    and summary.ordinary == draft.entries
    and summary.max_shift == draft.max_shift
    and summary.bounds == draft.bounds
}

// The people of the cells before `end` that pass the test.
spec fn counted(counts: [u32], end: Int, is_chosen: fn(Int) -> Bool) -> Int {
  range_list(0, end).sum(cell => if is_chosen(cell) { counts.get(cell) else 0 } else { 0 })
}

// If no home takes people in or out of a set of cells, its dots have just the people of its cells.
proof fn homes_keep_totals(
  counts: [u32],
  spots: [u32],
  homes: [u32],
  end: Int,
  is_chosen: fn(Int) -> Bool,
) {
  require 0 <= end <= counts.size
  require every cell, count in counts {
    count == 0
      or (cell < homes.size
        and homes[cell] < spots.size
        and is_chosen(cell) == is_chosen(spots[homes[cell]]))
  }

  claim housed(counts, spots, homes, end, is_chosen) == counted(counts, end, is_chosen)
  decreases end

  if end == 0 { return }
  last = end - 1
  homes_keep_totals(counts, spots, homes, last, is_chosen)
  prove every dot in 0..spots.size {
    people_in(dot, counts, homes, end)
      == people_in(dot, counts, homes, last) + if homes.get(last) == dot { counts[last] } else { 0 }
  }

  if counts[last] > 0 {
    sum_differs_at(
      range_list(0, spots.size),
      homes[last],
      dot => if spots.get(dot) is some(spot) and is_chosen(spot) {
        people_in(dot, counts, homes, end)
      } else {
        0
      },
      dot => if spots.get(dot) is some(spot) and is_chosen(spot) {
        people_in(dot, counts, homes, last)
      } else {
        0
      },
    )
  }
}

// The people of the cells before `end` whose dot's spot passes the test.
spec fn housed(
  counts: [u32],
  spots: [u32],
  homes: [u32],
  end: Int,
  is_chosen: fn(Int) -> Bool,
) -> Int {
  range_list(0, spots.size).sum(dot => if spots.get(dot) is some(spot) and is_chosen(spot) {
    people_in(dot, counts, homes, end)
  } else {
    0
  })
}

// The dense cells and the rest add up to the whole crowd.
proof fn split_keeps_totals(counts: [u32], threshold: u32, is_chosen: fn(Int) -> Bool) {
  claim dense_cells(counts, threshold)
        .sum(cell => if is_chosen(cell) { counts.get(cell) else 0 } else { 0 })
      + counted(ordinary_counts(counts, threshold), counts.size, is_chosen)
    == counted(counts, counts.size, is_chosen)
}

proof fn summary_can_be_sent(
  plan: Plan,
  counts: [u32],
  threshold: u32,
  summary: Summary,
  draft: Draft,
) {
  require is_summary_of(plan, counts, threshold, summary, draft)
  claim summary.is_possible(plan)
  claim summary.total() <= Int.max_value()

  ordinary = ordinary_counts(counts, threshold)
  prove every cell in 0..counts.size {
    if counts[cell] > 0 { plan.ranks[cell] < plan.floor_size }
  } by {
    ranks_rise(plan, cell, counts.size)
  }

  homes_keep_totals(ordinary, draft.spots, draft.homes, counts.size, _ => true)
  split_keeps_totals(counts, threshold, _ => true)
  prove summary.ordinary.sum(entry => entry.count)
    == housed(ordinary, draft.spots, draft.homes, counts.size, _ => true)
}

// A dot is on the floor cell that has its entry's rank.
proof fn dot_is_on(plan: Plan, entry: Entry, is_dense: Bool, dot: Dot, cell: Int) {
  require stands_for(plan, entry, is_dense, dot)
  require 0 <= cell < plan.zones.size
    and plan.zones[cell] is not none
    and plan.ranks[cell] == entry.rank
  claim cell_of(plan, dot) == cell and plan.zones[cell] == dot.zone

  if cell > cell_of(plan, dot) { ranks_rise(plan, cell_of(plan, dot), cell) }
}

proof fn picture_is_faithful(
  plan: Plan,
  counts: [u32],
  threshold: u32,
  summary: Summary,
  draft: Draft,
  seen: Picture,
) {
  require is_summary_of(plan, counts, threshold, summary, draft), shows(plan, seen, summary)
  claim is_faithful(plan, counts, threshold, seen)

  (cells, ordinary) = (dense_cells(counts, threshold), ordinary_counts(counts, threshold))
  (dense, others) = (seen.dots[..cells.size], seen.dots[cells.size..])
  prove seen.dots == dense + others
  prove every i, dot in dense {
    cell_of(plan, dot) == cells[i] and plan.zones.get(cells[i]) == some(dot.zone)
  } by {
    dot_is_on(plan, summary.dense[i], true, dot, cells[i])
  }

  prove every i, dot in others {
    cell_of(plan, dot) == draft.spots[i] and plan.zones.get(draft.spots[i]) == some(dot.zone)
  } by {
    dot_is_on(plan, summary.ordinary[i], false, dot, draft.spots[i])
  }

  prove seen.dots.filter(dot => dot.is_dense) == dense
  prove seen.dots.filter(dot => not dot.is_dense) == others
  prove keeps_dense_cells(plan, counts, threshold, seen.dots)

  homes = Homes { of_cell: draft.homes }
  prove are_homes(plan, ordinary, others, seen.max_shift, homes.of_cell)
  prove keeps_people_near(plan, counts, threshold, seen.dots, seen.max_shift)

  prove every zone: Zone {
    total_of(seen.dots, zone)
      == counted(counts, counts.size, cell => plan.zones.get(cell) == some(zone))
  } by {
    homes_keep_totals(
      ordinary,
      draft.spots,
      draft.homes,
      counts.size,
      cell => plan.zones.get(cell) == some(zone),
    )
    split_keeps_totals(counts, threshold, cell => plan.zones.get(cell) == some(zone))
    prove others.sum(dot => if dot.zone == zone { dot.count } else { 0 }) == housed(
      ordinary,
      draft.spots,
      draft.homes,
      counts.size,
      cell => plan.zones.get(cell) == some(zone),
    )
    prove dense.sum(dot => if dot.zone == zone { dot.count } else { 0 })
      == cells.sum(cell => if plan.zones.get(cell) == some(zone) {
        counts.get(cell) else 0
      } else {
        0
      })
  }
}

proof fn zone_bounds_hold(
  plan: Plan,
  counts: [u32],
  threshold: u32,
  summary: Summary,
  draft: Draft,
  seen: BoundedPicture,
) {
  require is_summary_of(plan, counts, threshold, summary, draft)
  require shows(plan, seen.picture, summary), shows_bounds(plan, seen, summary)
  claim keeps_zone_bounds(plan, counts, threshold, seen)

  ordinary = ordinary_counts(counts, threshold)
  (dense, others) =
    (seen.picture.dots[..summary.dense.size], seen.picture.dots[summary.dense.size..])
  prove seen.picture.dots == dense + others
  prove every i, dot in others { cell_of(plan, dot) == draft.spots[i] } by {
    dot_is_on(plan, summary.ordinary[i], false, dot, draft.spots[i])
  }

  prove seen.picture.dots.filter(dot => not dot.is_dense) == others
  homes = Homes { of_cell: draft.homes }
  prove are_homes(plan, ordinary, others, seen.picture.max_shift, homes.of_cell)
  prove are_within_bounds(plan, ordinary, others, seen, homes.of_cell)
}
