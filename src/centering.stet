// Moves dots to the middle of their people. A merge leaves the heavier dot where it was, so after
// many merges it's often near an edge.

import ./plan { Plan }
import ./territories { Territories, are_spots }

// Sums over a territory's people. They're floats since they could overflow, and only guide a
// choice.
data Mass { people: F64 = 0.0, x: F64 = 0.0, y: F64 = 0.0 }

// Returns the spots in rising order, each moved to the occupied cell nearest its territory's center
// of mass, if that shortens its people's walks. Around a barrier it may not. The spots that are
// anchors stay. This spoils the territories, which have to be flooded again.
pub fn centered(
  plan: Plan,
  counts: [u32],
  spots: [u32],
  anchors: [u32],
  edit territories: Territories,
) -> List<u32> {
  proved require are_spots(counts, spots)
  claim are_spots(counts, result)

  territories.flood(plan, spots)
  before = walking(counts, spots.size, territories)
  var moved = middle_cells(plan, counts, spots, territories)
  for anchor in anchors {
    dot = territories.owners[anchor]
    moved[dot] = spots[dot]
  }

  territories.measure_from(plan, moved)
  after = walking(counts, spots.size, territories)

  for dot, spot in spots {
    invariant moved.size == spots.size and are_at_home(counts, territories.owners, moved)

    if after[dot] >= before[dot] { moved[dot] = spot }
  }

  moved.sort_by_int(spot => spot)
  moved
}

// Whether each dot's cell has people, and is in that dot's own territory.
spec fn are_at_home(counts: [u32], owners: [u32], cells: [u32]) -> Bool {
  every dot, cell in cells {
    cell < counts.size and counts[cell] > 0 and owners.get(cell) == dot
  }
}

// Returns the steps that each territory's people take in all.
fn walking(counts: [u32], dots: Size, territories: Territories) -> List<F64> {
  var walked = List.filled(dots, 0.0)
  for cell, count in counts {
    if count > 0 {
      walked[territories.owners[cell]] += F64(count) * F64(territories.steps[cell])
    }
  }

  walked
}

fn middle_cells(plan: Plan, counts: [u32], spots: [u32], territories: Territories) -> List<u32> {
  proved require are_at_home(counts, territories.owners, spots)
  claim result.size == spots.size and are_at_home(counts, territories.owners, result)

  var masses = List.filled(spots.size, Mass {})
  for_each_occupied(plan, counts, (cell, x, y) => {
    people = F64(counts[cell])
    edit mass = masses[territories.owners[cell]]
    mass = Mass { people: mass.people + people, x: mass.x + people * x, y: mass.y + people * y }
  })

  centers = masses.map(mass => (mass.x / mass.people, mass.y / mass.people))
  var middles = copy spots, distances = List.filled(spots.size, F64.infinity())
  for_each_occupied(plan, counts, (cell, x, y) => {
    dot = territories.owners[cell]
    distance = (x - centers[dot].0).abs() + (y - centers[dot].1).abs()
    if distance < distances[dot] { (middles[dot], distances[dot]) = (u32(cell), distance) }
  })

  middles
}

inline fn for_each_occupied(plan: Plan, counts: [u32], visit: fn(Int, F64, F64)) {
  for y in 0..plan.height {
    for x in 0..plan.width {
      cell = y * plan.width + x
      if counts[cell] > 0 { visit(cell, F64(x), F64(y)) }
    }
  }
}
