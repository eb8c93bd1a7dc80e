// Checks the rules in NOTES.md on random floors. It sees only what a receiver would, and measures
// walks with the model.

import dotcoder { Budget, Dot, Picture }
import random
import ../src/model { Floor, Ground, unreachable }

const threshold = 5

fn random_counts(floor: Floor, edit rng: random.Rng) -> List<u32> {
  (occupied, dense) = (F64(1 + rng.below(4)) / 4.0, F64(rng.below(4)) / 10.0)
  floor.tiles.map(tile => {
    if tile.ground == :wall or not rng.chance(occupied) { return u32(0) }
    u32(if rng.chance(dense) { threshold + 1 + rng.below(4) } else { 1 + rng.below(threshold) })
  })
}

// An ordinary dot, and the people who've been matched to it, each known by their cell.
data Seating { capacity: Int, walks: List<Int>, people: List<Int> = [] }

// Finds a dot within reach for one more person, moving others to free a seat if need be.
fn place(cell: Int, reach: Int, edit seatings: [Seating], edit tried: Set<Int>) -> Bool {
  for i in 0..seatings.size {
    if seatings[i].walks[cell] > reach or tried.has(i) { continue }
    tried.add(i)
    if seatings[i].people.size < seatings[i].capacity {
      seatings[i].people.push(cell)
      return true
    }

    for seat in 0..seatings[i].people.size {
      if place(seatings[i].people[seat], reach, edit seatings, edit tried) {
        seatings[i].people[seat] = cell
        return true
      }
    }
  }

  false
}

// Whether the ordinary crowd could fill the ordinary dots exactly, with no walk longer than
// `reach`.
fn can_walk_to_dots(floor: Floor, counts: [u32], dots: [Dot], reach: Int) -> Bool {
  var seatings = dots.filter(dot => not dot.is_dense).map(dot => {
    Seating { capacity: dot.count, walks: floor.walks_from(cell_of(floor, dot)) }
  })

  for cell, count in counts {
    if count > threshold { continue }
    for _ in 0..count {
      var tried = Set<Int>()
      if not place(cell, reach, edit seatings, edit tried) { return false }
    }
  }

  seatings.all(seating => seating.people.size == seating.capacity)
}

fn cell_of(floor: Floor, dot: Dot) -> Int { dot.y * floor.width + dot.x }

// Returns one dot for each dense cell, and one for each piece that has anybody else.
fn fewest_dots(floor: Floor, counts: [u32]) -> Int {
  var pieces = List<List<Int>>()
  for cell, count in counts {
    if 0 < count <= threshold and pieces.all(walks => walks[cell] == unreachable) {
      pieces.push(floor.walks_from(cell))
    }
  }

  pieces.size + counts.count(count => count > threshold)
}

fn expect_faithful(floor: Floor, counts: [u32], picture: Picture) {
  for ground in [Ground.hall, :yard] {
    var total = 0
    for cell, count in counts {
      if floor.tiles[cell].ground == ground { total += count }
    }

    expect picture.total_in(u32(Int(ground))) == total
  }

  var dense = List<(Int, Int)>()
  for cell, count in counts {
    if count > threshold { dense.push((cell, Int(count))) }
  }

  expect dense
    == picture.dots.filter(dot => dot.is_dense).map(dot => (cell_of(floor, dot), dot.count))

  // An ordinary dot stands where somebody ordinary does, so it never hides a dense one.
  expect picture.dots.all(dot => dot.is_dense or 0 < counts[cell_of(floor, dot)] <= threshold)

  // The bound is enough, and no smaller one would be.
  expect picture.max_shift < unreachable
  expect can_walk_to_dots(floor, counts, picture.dots, picture.max_shift)
  expect picture.max_shift == 0
    or not can_walk_to_dots(floor, counts, picture.dots, picture.max_shift - 1)
}

test "the rules hold for any floor, crowd and budget" (seed: Int, serial: u8) {
  var rng = random.new(seed)
  floor = model.random_floor(edit rng)
  counts = random_counts(floor, edit rng)
  budget = Budget { message_bytes: 16 + rng.below(20), messages: 1 + rng.below(3) }

  plan = floor.plan()
  encoded = dotcoder.encode(plan, counts, threshold, budget, serial)
  expect encoded.messages.all(message => message.size <= budget.message_bytes)
  expect encoded.extra_messages == max(encoded.messages.size - budget.messages, 0)

  // On these floors, headers take at most 14 bytes of a message, and a dot at most 4.
  sure_to_fit = budget.messages * ((budget.message_bytes - 14) / 4)
  if fewest_dots(floor, counts) <= sure_to_fit { expect encoded.extra_messages == 0 }

  var arrived = copy encoded.messages
  rng.shuffle(edit arrived)
  picture = dotcoder.decode(plan, arrived)
  expect (picture.serial, picture.max_shift) == (serial, encoded.max_shift)
  expect_faithful(floor, counts, picture)
}

test "the model notices a count that crossed a fence, went too far or was lost" {
  open = model.Tile { ground: :hall, has_east_fence: false, has_south_fence: false }
  corridor = Floor { width: 3, tiles: [open, open, open] }
  fenced = Floor { width: 3, tiles: [open, model.Tile { ..open, has_east_fence: true }, open] }
  dot = Dot { x: 0, y: 0, zone: 0, count: 3, is_dense: false }
  expect can_walk_to_dots(corridor, [2, 0, 1], [dot], 2)
  expect not can_walk_to_dots(corridor, [2, 0, 1], [dot], 1)
  expect not can_walk_to_dots(fenced, [2, 0, 1], [dot], 99)
  expect not can_walk_to_dots(corridor, [2, 1, 1], [dot], 2)
  expect not can_walk_to_dots(corridor, [2, 0, 0], [dot], 2)
}
