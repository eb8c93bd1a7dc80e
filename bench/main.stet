// Times floors of 1.2 million cells, and fails if a picture breaks one of rules 1 to 5. With the
// argument "limits" or "marks", it runs the floors that have limits on the shift, or marked zones.
// With "short", it runs those whose messages can barely hold a dot, and with "dense", those where
// half of the cells are dense.

import dotcoder { Budget, EncodeError, Fence, Limits, Zone, ZoneLimit }
import random
import ../demo/shrine
import ./audit { Layout }
import ./pens

const scale = 14
const width = 96 * scale
const height = 64 * scale

const usual_budget = Budget { message_bytes: 140 }

data Floor { layout: Layout, counts: List<u32> }

type Wrong = long_message | needless_extra | not_refused

fn main() {
  match Env.args() {
    ["limits"] => run_with_limits()
    ["marks"] => run_with_marks()
    ["short"] => run_with_short_messages()
    ["dense"] => run_with_dense_cells()
    else => run_plain()
  }
}

fn run_plain() {
  site = shrine_floor()
  run("shrine", site, 9)
  run("shrine, 32 bytes", site, 9, Budget { message_bytes: 32 })
  run("shrine, 100 messages", site, 9, Budget { ..usual_budget, messages: 100 })
  run("shrine, nearly lossless", site, 9, Budget { ..usual_budget, messages: 1400 })
  run("shrine, many dense", site, shrine.danger_threshold)

  open = full_floor(open_layout())
  run("open", open, 9)
  run("open, all dense", open, 0)
  run("one winding lane", full_floor(zoned((x, y) => if is_lane(x, y) { 0 } else { none })), 9)
  walled = zoned((x, y) => if x % 8 == 7 or y % 8 == 7 { none } else { 0 })
  run("19,000 pieces", full_floor(walled), 9)
  run("300 zones", full_floor(zoned((x, y) => u32(x / 64 + 100 * (y / 64)))), 9)
  run("a maze of fences", full_floor(open_layout(random_fences())), 3)

  // Merging hardly shortens this one, so it takes the most rounds.
  penned = Floor { layout: open_layout(pen_fences()), counts: List.filled(width * height, u32(1)) }
  run("600,000 pens", penned, 9)
}

fn run_with_limits() {
  site = shrine_floor()
  run("shrine, limit on queue", site, 9, limits: queue_limit())
  run("shrine, site limit", site, 9, limits: Limits { ..queue_limit(), site: 40 })

  open = full_floor(open_layout())
  run("open, limit 1", open, 9, limits: Limits { site: 1 })
  run("open, limit 100", open, 9, limits: Limits { site: 100 })
  named = List.filled_by(width * height / 16, i => ZoneLimit { zone: u32(i), steps: i % 3 })
  run("75,000 named zones", full_floor(small_zones()), 9, limits: Limits { zones: named })
}

fn run_with_marks() {
  site = shrine_floor()
  run("shrine, two marked", site, 9, marks: ['c', 'f'])
  run("shrine, marks and limit", site, 9, limits: queue_limit(), marks: ['c', 'f'])

  open = full_floor(open_layout())
  run("open, marked", open, 9, marks: [0])
  run("open, marked, limit 100", open, 9, limits: Limits { site: 100 }, marks: [0])
  odd = List.filled_by(width * height / 32, i => u32(2 * i + 1))
  run("37,000 marked zones", full_floor(small_zones()), 9, marks: odd)

  // This limit is just under half the way round, so each cell only just fails as the one dot.
  ring = full_floor(zoned((x, y) => if is_loop(x, y) { 0 } else { none }))
  run("marked loop, limit", ring, 9, limits: Limits { site: 301_390 }, marks: [0])
}

fn run_with_short_messages() {
  // A budget of 500 has a picture of its own here, but the search ends well before that.
  small = full_floor(open_layout(columns: 450, rows: 300), seed: 3)
  for messages in [1, 500] {
    budget = Budget { message_bytes: 17, messages }
    run("open, small, 17 bytes", small, 6, budget, Limits { site: 163 })
  }

  open = full_floor(open_layout(), seed: 3)
  run("open, 18 bytes", open, 6, Budget { message_bytes: 18 }, Limits { site: 100 })

  start = Clock.monotonic()
  (budget, limits) = (Budget { message_bytes: 16, messages: 500 }, Limits { site: 12 })
  _ = dotcoder.encode_with_limits(
    open.layout.plan(),
    open.counts,
    6,
    budget,
    0,
    limits,
  ) catch EncodeError(:message_too_short) {
    return Console.print(
      "{"open, 16 bytes".pad_end(24)} refused in {(Clock.monotonic() - start).ms()} ms"
    )
  }

  fail Wrong.not_refused
}

fn run_with_dense_cells() {
  budget = Budget { message_bytes: 34, messages: 2 }
  run("open, half dense", full_floor(open_layout(), most: 10), 5, budget)

  // One winding lane, 4 cells wide.
  var fences = List<Fence>()
  for y in 3..height - 1 by 4 {
    start = if y % 8 == 3 { 0 } else { 4 }
    for x in start..start + width - 4 { fences.push(Fence { x, y, side: :south }) }
  }

  lane = full_floor(open_layout(fences), most: 10)
  run("lane, half dense, limit", lane, 5, budget, Limits { site: 12 })
}

fn shrine_floor() -> Floor {
  site = shrine.site(scale)
  layout = Layout { ..zoned((x, y) => site.plan.zone_at(x, y)), fences: site.fences }
  Floor { layout, counts: site.counts }
}

fn queue_limit() -> Limits { Limits { zones: [ZoneLimit { zone: 'q', steps: 3 }] } }

// Puts from 1 to `most` people on every cell that isn't a wall.
fn full_floor(take layout: Layout, most: Int = 4, seed: Int = 1) -> Floor {
  var rng = random.new(seed)
  counts = layout.zones.map(zone => if zone is none { u32(0) } else { u32(1 + rng.below(most)) })
  Floor { layout, counts }
}

// Returns one zone with no walls.
fn open_layout(fences: [Fence] = [], columns: Size = width, rows: Size = height) -> Layout {
  Layout { width: columns, zones: List.filled(columns * rows, some(Zone(0))), fences }
}

fn zoned(zone_at: fn(Int, Int) -> Zone?) -> Layout {
  zones = List.filled_by(width * height, cell => zone_at(cell % width, cell / width))
  Layout { width, zones, fences: [] }
}

// Returns zones of 4 by 4 cells.
fn small_zones() -> Layout { zoned((x, y) => u32(x / 4 + width / 4 * (y / 4))) }

fn is_lane(x: Int, y: Int) -> Bool {
  x % 2 == 0 or y == if x % 4 == 1 { height - 1 } else { 0 }
}

// A winding lane whose ends are joined by the bottom row.
fn is_loop(x: Int, y: Int) -> Bool {
  if x == width - 1 { return false }
  if y == height - 2 { return x == 0 or x == width - 2 }
  x % 2 == 0 or y == height - 1 or y == if x % 4 == 1 { 0 } else { height - 3 }
}

// Fences a third of all sides, which leaves one large piece full of detours, and many small ones.
fn random_fences() -> List<Fence> {
  var rng = random.new(2)
  List.filled_by(width * height * 5 / 6, _ => {
    Fence {
      x: rng.below(width),
      y: rng.below(height),
      side: if rng.chance(0.5) { :east } else { :south },
    }
  })
}

// Fences off each row, and cuts it into pens that are two cells long on average.
fn pen_fences() -> List<Fence> {
  var rng = random.new(3)
  pens.fences(width, height, (_, _) => rng.chance(0.5))
}

fn run(
  name: Str,
  floor: Floor,
  threshold: u32,
  budget: Budget = usual_budget,
  limits: Limits = Limits {},
  marks: [Zone] = [],
) {
  Floor { layout, counts } = floor
  plan = layout.plan()
  start = Clock.monotonic()
  encoded = dotcoder.encode_with_marks(plan, counts, threshold, budget, 0, marks, limits)
  sent = Clock.monotonic()
  seen = dotcoder.decode_with_bounds(plan, encoded.messages)
  received = Clock.monotonic()
  picture = seen.picture

  times = "encode {(sent - start).ms()} ms, decode {(received - sent).ms()} ms"
  size = "{encoded.messages.sum(message => message.size)} bytes in {encoded.messages.size}"
  Console.print("{name.pad_end(24)} {times}, {picture.dots.size} dots, {size}")

  walked = audit.check(layout, counts, threshold, picture)
  audit.check_limits(layout, counts, threshold, limits, seen)
  audit.check_marks(layout, marks, limits, picture.dots)
  mean = (F64(walked) / F64(counts.sum(count => Int(count)))).to_fixed(2)
  Console.print("{"".pad_end(24)} shift {mean} on average, {picture.max_shift} at most")

  if encoded.messages.any(message => message.size > budget.message_bytes) {
    fail Wrong.long_message
  }

  if encoded.extra_messages > 0 {
    larger = Budget { ..budget, messages: encoded.messages.size - 1 }
    if dotcoder.encode_with_marks(plan, counts, threshold, larger, 0, marks, limits).messages
        != encoded.messages {
      fail Wrong.needless_extra
    }
  }
}
