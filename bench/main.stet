// Times floors of 1.2 million cells, and fails if a picture breaks one of rules 1 to 5. With the
// argument "limits" or "marks", it runs the floors that have limits on the shift, or marked zones.
// With "short", it runs those whose messages can barely hold a dot, and with "dense", those where
// half of the cells are dense.

import dotcoder { Budget, EncodeError, Fence, Limits, Zone, ZoneLimit }
import random
import ../demo/shrine
import ./audit { Layout }
import ./pens

const scale = 14
const width = 96 * scale
const height = 64 * scale

type Wrong = long_message | needless_extra | not_refused

fn main() {
  site = shrine.site(scale)
  zones = List.filled_by(width * height, cell => site.plan.zone_at(cell % width, cell / width))
  layout = Layout { width, zones, fences: site.fences }
  short = Budget { message_bytes: 140 }
  if Env.args() is [mode] and mode == "limits" {
    return run_with_limits(layout, site.counts, short)
  }

  if Env.args() is [mode] and mode == "marks" { return run_with_marks(layout, site.counts, short) }
  if Env.args() is [mode] and mode == "short" { return run_with_short_messages() }
  if Env.args() is [mode] and mode == "dense" { return run_with_dense_cells() }

  run("shrine", layout, site.counts, 9, short)
  run("shrine, 32 bytes", layout, site.counts, 9, Budget { message_bytes: 32 })
  run("shrine, 100 messages", layout, site.counts, 9, Budget { ..short, messages: 100 })
  run("shrine, nearly lossless", layout, site.counts, 9, Budget { ..short, messages: 1400 })
  run("shrine, many dense", layout, site.counts, shrine.danger_threshold, short)

  run_full("open", (_, _) => 0, 9)
  run_full("open, all dense", (_, _) => 0, 0)
  run_full("one winding lane", (x, y) => if is_lane(x, y) { 0 } else { none }, 9)
  run_full("19,000 pieces", (x, y) => if x % 8 == 7 or y % 8 == 7 { none } else { 0 }, 9)
  run_full("300 zones", (x, y) => u32(x / 64 + 100 * (y / 64)), 9)
  run_full("a maze of fences", (_, _) => 0, 3, random_fences())

  // Merging hardly shortens this one, so it takes the most rounds.
  penned = Layout { width, zones: List.filled(zones.size, some(Zone(0))), fences: pen_fences() }
  run("600,000 pens", penned, List.filled(zones.size, u32(1)), 9, short)
}

fn run_with_limits(shrine_layout: Layout, counts: [u32], short: Budget) {
  queue = Limits { zones: [ZoneLimit { zone: 'q', steps: 3 }] }
  run("shrine, limit on queue", shrine_layout, counts, 9, short, queue)
  run("shrine, site limit", shrine_layout, counts, 9, short, Limits { ..queue, site: 40 })

  run_full("open, limit 1", (_, _) => 0, 9, limits: Limits { site: 1 })
  run_full("open, limit 100", (_, _) => 0, 9, limits: Limits { site: 100 })
  named = List.filled_by(width * height / 16, i => ZoneLimit { zone: u32(i), steps: i % 3 })
  run_full("75,000 named zones", (x, y) => u32(x / 4 + width / 4 * (y / 4)), 9, limits: Limits {
    zones: named,
  })
}

fn run_with_marks(shrine_layout: Layout, counts: [u32], short: Budget) {
  run("shrine, two marked", shrine_layout, counts, 9, short, marks: ['c', 'f'])
  queue = Limits { zones: [ZoneLimit { zone: 'q', steps: 3 }] }
  run("shrine, marks and limit", shrine_layout, counts, 9, short, queue, ['c', 'f'])

  run_full("open, marked", (_, _) => 0, 9, marks: [0])
  run_full("open, marked, limit 100", (_, _) => 0, 9, limits: Limits { site: 100 }, marks: [0])
  odd = List.filled_by(width * height / 32, i => u32(2 * i + 1))
  run_full("37,000 marked zones", (x, y) => u32(x / 4 + width / 4 * (y / 4)), 9, marks: odd)

  // This limit is just under half the way round, so each cell only just fails as the one dot.
  run_full(
    "marked loop, limit",
    (x, y) => if is_loop(x, y) { 0 } else { none },
    9,
    limits: Limits { site: 301_390 },
    marks: [0],
  )
}

fn run_with_short_messages() {
  // A budget of 500 has a picture of its own here, but the search ends well before that.
  (small, small_counts) = open_floor(450, 300)
  for messages in [1, 500] {
    budget = Budget { message_bytes: 17, messages }
    run("open, small, 17 bytes", small, small_counts, 6, budget, Limits { site: 163 })
  }

  (layout, counts) = open_floor(width, height)
  run("open, 18 bytes", layout, counts, 6, Budget { message_bytes: 18 }, Limits { site: 100 })

  start = Clock.monotonic()
  budget = Budget { message_bytes: 16, messages: 500 }
  _ = dotcoder.encode_with_limits(layout.plan(), counts, 6, budget, 0, Limits {
    site: 12,
  }) catch EncodeError(:message_too_short) {
    return Console.print(
      "{"open, 16 bytes".pad_end(24)} refused in {(Clock.monotonic() - start).ms()} ms"
    )
  }

  fail Wrong.not_refused
}

fn run_with_dense_cells() {
  var rng = random.new(1)
  (open, _) = open_floor(width, height)
  counts = open.zones.map(_ => u32(1 + rng.below(10)))
  budget = Budget { message_bytes: 34, messages: 2 }
  run("open, half dense", open, counts, 5, budget)

  // One winding lane, 4 cells wide.
  var fences = List<Fence>()
  for y in 3..height - 1 by 4 {
    start = if y % 8 == 3 { 0 } else { 4 }
    for x in start..start + width - 4 { fences.push(Fence { x, y, side: :south }) }
  }

  run("lane, half dense, limit", Layout { ..open, fences }, counts, 5, budget, Limits { site: 12 })
}

fn open_floor(columns: Size, rows: Size) -> (Layout, List<u32>) {
  var rng = random.new(3)
  zones = List.filled(columns * rows, some(Zone(0)))
  (Layout { width: columns, zones, fences: [] }, zones.map(_ => u32(1 + rng.below(4))))
}

fn is_lane(x: Int, y: Int) -> Bool {
  x % 2 == 0 or y == if x % 4 == 1 { height - 1 } else { 0 }
}

// A winding lane whose ends are joined by the bottom row.
fn is_loop(x: Int, y: Int) -> Bool {
  if x == width - 1 { return false }
  if y == height - 2 { return x == 0 or x == width - 2 }
  x % 2 == 0 or y == height - 1 or y == if x % 4 == 1 { 0 } else { height - 3 }
}

// Fences a third of all sides, which leaves one large piece full of detours, and many small ones.
fn random_fences() -> List<Fence> {
  var rng = random.new(2)
  List.filled_by(width * height * 5 / 6, _ => {
    Fence {
      x: rng.below(width),
      y: rng.below(height),
      side: if rng.chance(0.5) { :east } else { :south },
    }
  })
}

// Fences off each row, and cuts it into pens that are two cells long on average.
fn pen_fences() -> List<Fence> {
  var rng = random.new(3)
  pens.fences(width, height, (_, _) => rng.chance(0.5))
}

// Runs a floor that has somebody on every cell.
fn run_full(
  name: Str,
  zone_at: fn(Int, Int) -> Zone?,
  threshold: u32,
  fences: [Fence] = [],
  limits: Limits = Limits {},
  marks: [Zone] = [],
) {
  var rng = random.new(1)
  zones = List.filled_by(width * height, cell => zone_at(cell % width, cell / width))
  counts = zones.map(zone => if zone is none { u32(0) } else { u32(1 + rng.below(4)) })
  run(
    name,
    Layout { width, zones, fences },
    counts,
    threshold,
    Budget { message_bytes: 140 },
    limits,
    marks,
  )
}

fn run(
  name: Str,
  layout: Layout,
  counts: [u32],
  threshold: u32,
  budget: Budget,
  limits: Limits = Limits {},
  marks: [Zone] = [],
) {
  plan = layout.plan()
  start = Clock.monotonic()
  encoded = dotcoder.encode_with_marks(plan, counts, threshold, budget, 0, marks, limits)
  sent = Clock.monotonic()
  seen = dotcoder.decode_with_bounds(plan, encoded.messages)
  received = Clock.monotonic()
  picture = seen.picture

  times = "encode {(sent - start).ms()} ms, decode {(received - sent).ms()} ms"
  size = "{encoded.messages.sum(message => message.size)} bytes in {encoded.messages.size}"
  Console.print("{name.pad_end(24)} {times}, {picture.dots.size} dots, {size}")

  walked = audit.check(layout, counts, threshold, picture)
  audit.check_limits(layout, counts, threshold, limits, seen)
  audit.check_marks(layout, marks, limits, picture.dots)
  mean = (F64(walked) / F64(counts.sum(count => Int(count)))).to_fixed(2)
  Console.print("{"".pad_end(24)} shift {mean} on average, {picture.max_shift} at most")

  if encoded.messages.any(message => message.size > budget.message_bytes) {
    fail Wrong.long_message
  }

  if encoded.extra_messages > 0 {
    larger = Budget { ..budget, messages: encoded.messages.size - 1 }
    if dotcoder.encode_with_marks(plan, counts, threshold, larger, 0, marks, limits).messages
        != encoded.messages {
      fail Wrong.needless_extra
    }
  }
}
