// What a picture is made from, whatever its budget.

part of encoding

// The counts, split at the danger threshold, and what the sender asks of their dots.
type Crowd {
  plan: read Plan,
  dense: List<Entry>,

  // Each cell's count, or 0 if the cell is dense.
  ordinary: List<u32>,

  // The cells that have a dot before any merging.
  first_spots: List<u32>,

  limits: read CheckedLimits,
  marked: MarkedDots,
}
  claim are_spots(@ordinary, @first_spots)

fn Crowd.new(
  plan: Plan,
  counts: [u32],
  danger_threshold: u32,
  limits: CheckedLimits,
  marked_zones: Set<Zone>,
) -> Crowd fails EncodeError {
  claim succeeds == are_counts_of(plan, counts)
  claim if succeeds {
    are_entries_of(plan, counts, dense_cells(counts, danger_threshold), result.dense)
      and result.ordinary == ordinary_counts(counts, danger_threshold)
      and identical(result.plan, plan)
      and identical(result.limits, limits)
  }

  if counts.size != plan.zones.size { fail :wrong_cell_count(plan.zones.size, counts.size) }

  var dense = List<Entry>(), ordinary = copy counts, occupied = List<u32>()
  for cell, count in counts {
    invariant are_entries_of(
      plan,
      counts,
      range_list(0, cell).filter(done => counts[done] > danger_threshold),
      dense,
    )

    if count == 0 { continue }

    // Such people are in no zone, so they could only be dropped or moved out of the wall.
    if plan.zones[cell] is none { fail :count_in_wall(cell % plan.width, cell / plan.width) }
    if count > danger_threshold {
      dense.push(Entry { rank: plan.ranks[cell], count })
      ordinary[cell] = 0
    } else {
      occupied.push(u32(cell))
    }
  }

  // The marked zones start with their final dots, which already keep their limits.
  marked = MarkedDots.new(plan, ordinary, marked_zones, zone => limits.limit_in(zone))
  Crowd { plan, dense, ordinary, first_spots: marked.thinned(plan, occupied), limits, marked }
}

fn Crowd.people(self) -> Int {
  @dense.sum(entry => entry.count) + @ordinary.sum(count => Int(count))
}

// Starts to gather the ordinary crowd. If it `is_anchored`, every draft keeps the limits.
fn Crowd.gather(self, is_anchored: Bool) -> Gathering {
  claim identical(result.plan, @plan) and result.counts == @ordinary

  var fixed = copy @marked.spots
  if is_anchored {
    fixed += anchors.choose(@plan, @ordinary, zone => if @marked.has_zone(zone) {
      none
    } else {
      @limits.limit_in(zone)
    })
  }

  Gathering.new(@plan, @ordinary, @first_spots, fixed, @limits.named_ranks)
}

// Whether the summary keeps every limit.
fn Crowd.allows(self, summary: Summary) -> Bool {
  proved require are_possible(@plan, summary.bounds)
  claim if result {
    every seen: BoundedPicture {
      if seen.picture.max_shift == summary.max_shift and shows_bounds(@plan, seen, summary) {
        keeps_limits(@limits.asked, seen)
      }
    }
  }

  @limits.allow(summary.max_shift, bounds.by_zone(@plan, summary.bounds))
}
