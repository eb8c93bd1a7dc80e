// Times floors of 1.2 million cells, and fails if a total or a message's size comes out wrong.

import dotcoder { Budget, Picture, Plan, Zone }
import random
import ../demo/shrine
import ../src/territories { Territories }

const scale = 14
const width = 96 * scale
const height = 64 * scale

data Wrong { name: Text }

fn main() {
  site = shrine.site(scale)
  short = Budget { message_bytes: 140 }
  run("shrine", site.plan, site.counts, 9, short)
  run("shrine, 32 bytes", site.plan, site.counts, 9, Budget { message_bytes: 32 })
  run("shrine, 100 messages", site.plan, site.counts, 9, Budget { ..short, messages: 100 })
  run("shrine, nearly lossless", site.plan, site.counts, 9, Budget { ..short, messages: 1400 })
  run("shrine, many dense", site.plan, site.counts, shrine.danger_threshold, short)

  run_full("open", (_, _) => 0, 9)
  run_full("open, all dense", (_, _) => 0, 0)
  run_full("one winding lane", (x, y) => if is_lane(x, y) { 0 } else { none }, 9)
  run_full("19,000 rooms", (x, y) => if x % 8 == 7 or y % 8 == 7 { none } else { 0 }, 9)
}

fn is_lane(x: Int, y: Int) -> Bool {
  x % 2 == 0 or y == if x % 4 == 1 { height - 1 } else { 0 }
}

// Runs a floor that has somebody on every cell.
fn run_full(name: Str, zone_at: fn(Int, Int) -> Zone?, threshold: u32) {
  var rng = random.new(1)
  zones = List.filled_by(width * height, cell => zone_at(cell % width, cell / width))
  counts = zones.map(zone => if zone is none { u32(0) } else { u32(1 + rng.below(4)) })
  run(name, Plan.new(width, height, zones), counts, threshold, Budget { message_bytes: 140 })
}

fn run(name: Str, plan: Plan, counts: [u32], threshold: u32, budget: Budget) {
  start = Clock.monotonic()
  encoded = dotcoder.encode(plan, counts, threshold, budget, 0)
  sent = Clock.monotonic()
  picture = dotcoder.decode(plan, encoded.messages)
  received = Clock.monotonic()

  var totals = Map<Zone, Int>()
  for cell, count in counts {
    if plan.zone_at(cell % width, cell / width) is some(zone) {
      totals.get_or_insert(zone, 0) += count
    }
  }

  if totals.any((zone, total) => picture.total_in(zone) != total) { fail Wrong { name } }
  if encoded.messages.any(message => message.size > budget.message_bytes) { fail Wrong { name } }

  times = "encode {(sent - start).ms()} ms, decode {(received - sent).ms()} ms"
  size = "{encoded.messages.sum(message => message.size)} bytes in {encoded.messages.size}"
  mean = mean_shift(plan, counts, threshold, picture).to_fixed(2)
  shifts = "shift {mean} on average, {picture.max_shift} at most"
  Console.print("{name.pad_end(24)} {times}, {picture.dots.size} dots, {size}, {shifts}")
}

fn mean_shift(plan: Plan, counts: [u32], threshold: u32, picture: Picture) -> F64 {
  var territories = Territories.new(plan), walked = 0, people = 0
  ordinary = picture.dots.filter(dot => not dot.is_dense)
  territories.flood(plan, ordinary.map(dot => u32(dot.y * width + dot.x)))
  for cell, count in counts {
    people += count
    if 0 < count <= threshold { walked += Int(count) * territories.steps[cell] }
  }

  F64(walked) / F64(people)
}
