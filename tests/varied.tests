// Checks the rules in NOTES.md on floors that are too large, and crowds that are too many, for the
// model in rules.tests to follow each person.

import dotcoder { Budget, DecodeError, Encoded, Fence, Limits, Plan, Side, Zone, ZoneLimit }
import random
import ../bench/audit { Layout }
import ../src/encoding
import ../src/limits { CheckedLimits }

// Makes a floor of up to 3,600 cells, from a single lane to a square, with up to 12 patches of
// zones.
fn random_layout(edit rng: random.Rng) -> Layout {
  width = 1 + rng.below([3, 60, 60, 400][rng.below(4)])
  height = 1 + rng.below(3600 / max(width, 9))
  var zones = List.filled(width * height, some(Zone(0)))
  for _ in 0..rng.below(12) {
    zone = [0, 1, 2, u32.max_value(), u32(rng.below(1 << 32))][rng.below(5)]
    (left, top) = (rng.below(width), rng.below(height))
    (right, bottom) = (left + rng.below(width - left), top + rng.below(height - top))
    for y in top..=bottom { zones[y * width + left..=y * width + right].fill(zone) }
  }

  odds = [0.0, 0.02, 0.1, 0.35]
  (walls, fenced) = (odds[rng.below(4)], odds[rng.below(4)])
  var fences = List<Fence>()
  for cell in 0..zones.size {
    if rng.chance(walls) { zones[cell] = none }
    for side in Side.all {
      if rng.chance(fenced) {
        fences.push(Fence { x: cell % width, y: cell / width, side })
      }
    }
  }

  Layout { width, zones, fences }
}

// Returns a number of any width, from 0 to the largest count.
fn random_count(edit rng: random.Rng) -> u32 {
  if rng.chance(0.1) { u32.max_value() } else { u32(rng.below(1 << rng.below(33))) }
}

fn random_counts(layout: Layout, threshold: u32, edit rng: random.Rng) -> List<u32> {
  (occupied, dense) = ([0.01, 0.2, 1.0][rng.below(3)], [0.0, 0.01, 0.3][rng.below(3)])
  layout.zones.map(zone => {
    if zone is none or not rng.chance(occupied) { return u32(0) }
    if not rng.chance(dense) { return u32(rng.below(Int(threshold) + 1)) }

    // These are at the threshold or just above it, if a count can be.
    u32.of(Int(threshold) + rng.below(3)) else random_count(edit rng)
  })
}

fn random_limits(layout: Layout, edit rng: random.Rng) -> Limits {
  site = if rng.chance(0.5) { none } else { some(rng.below(1 << rng.below(8))) }
  var zones = List<ZoneLimit>()
  for zone in Set.of(layout.zones.filter_map(zone => zone)) {
    steps = if rng.chance(0.1) { Int.max_value() } else { rng.below(1 << rng.below(7)) }
    if rng.chance(0.5) { zones.push(ZoneLimit { zone, steps }) }
  }

  rng.shuffle(edit zones)
  Limits { site, zones }
}

fn random_marks(layout: Layout, edit rng: random.Rng) -> List<Zone> {
  Set.of(layout.zones.filter_map(zone => zone)).keys().filter(_ => rng.chance(0.5))
}

// A crowd on a floor, and how it's to be sent.
data Job {
  layout: Layout,
  plan: Plan,
  threshold: u32,
  counts: List<u32>,
  budget: Budget,
  serial: u8,
}

// Makes a job whose messages have 40 bytes or more, and whose budget is below 2^`budget_width`.
fn random_job(serial: u8, more_bytes: Int, budget_width: Int, edit rng: random.Rng) -> Job {
  layout = random_layout(edit rng)
  threshold = if rng.chance(0.5) { u32(rng.below(12)) } else { random_count(edit rng) }
  counts = random_counts(layout, threshold, edit rng)
  budget = Budget {
    message_bytes: 40 + rng.below(more_bytes),
    messages: 1 + rng.below(1 << rng.below(budget_width)),
  }

  Job { layout, plan: layout.plan(), threshold, counts, budget, serial }
}

// Checks what every call promises, and returns what `encode` gives for the job's own budget.
fn Job.expect_rules(
  self,
  limits: Limits,
  edit rng: random.Rng,
  encode: fn(Budget) -> Encoded,
) -> Encoded {
  encoded = encode(@budget)
  expect encoded.messages.all(message => message.size <= @budget.message_bytes)
  expect encoded.extra_messages == max(encoded.messages.size - @budget.messages, 0)
  if encoded.extra_messages > 0 {
    enough = Budget { ..@budget, messages: encoded.messages.size + rng.below(2) }
    expect encode(enough).extra_messages == 0
  }

  var arrived = encoded.messages + encoded.messages.first_items(rng.below(3))
  rng.shuffle(edit arrived)
  seen = dotcoder.decode_with_bounds(@plan, arrived)
  expect dotcoder.decode(@plan, arrived) == seen.picture
  expect (seen.picture.serial, seen.picture.max_shift) == (@serial, encoded.max_shift)
  expect audit.check(@layout, @counts, @threshold, seen.picture) succeeds
  expect audit.check_limits(@layout, @counts, @threshold, limits, seen) succeeds

  parts = encoded.messages.map(message => dotcoder.decode_part(@plan, message))
  expect parts.flat_map(part => part.dots).sorted_by(dot => not dot.is_dense) == seen.picture.dots

  lost = encoded.messages[rng.below(encoded.messages.size)]
  others = arrived.filter(message => message != lost)
  expect dotcoder.decode(@plan, others) fails :missing(_)
  expect dotcoder.decode_with_bounds(@plan, others) fails :missing(_)
  encoded
}

test "the rules hold for large floors, many zones, and any threshold and counts" (
  seed: Int,
  serial: u8,
) {
  var rng = random.new(seed)
  job = random_job(serial, more_bytes: 200, budget_width: 7, rng: edit rng)
  _ = job.expect_rules(Limits {}, edit rng, budget => {
    dotcoder.encode(job.plan, job.counts, job.threshold, budget, serial)
  })
}

test "the rules hold with any limits, and each named zone's bound is exact" (
  seed: Int,
  serial: u8,
) {
  var rng = random.new(seed)
  job = random_job(serial, more_bytes: 100, budget_width: 5, rng: edit rng)
  limits = random_limits(job.layout, edit rng)
  _ = job.expect_rules(limits, edit rng, budget => {
    dotcoder.encode_with_limits(job.plan, job.counts, job.threshold, budget, serial, limits)
  })
}

test "the rules hold with any marks, and marked zones get no spare airtime" (
  seed: Int,
  serial: u8,
) {
  var rng = random.new(seed)
  job = random_job(serial, more_bytes: 100, budget_width: 5, rng: edit rng)
  Job { layout, plan, threshold, counts, budget, .. } = job
  marks = random_marks(layout, edit rng)
  limits = if rng.chance(0.5) { Limits {} } else { random_limits(layout, edit rng) }
  encoded = job.expect_rules(limits, edit rng, given => {
    dotcoder.encode_with_marks(plan, counts, threshold, given, serial, marks, limits)
  })

  // The marks stand, unless they'd take more extra messages than no marks do.
  checked_limits = CheckedLimits(plan, limits)
  kept = encoding.encode(plan, counts, threshold, budget, serial, checked_limits, Set.of(marks))
  unmarked = dotcoder.encode_with_limits(plan, counts, threshold, budget, serial, limits)
  expect encoded == if kept.extra_messages > unmarked.extra_messages { unmarked } else { kept }

  kept_dots = dotcoder.decode(plan, kept.messages).dots
  expect audit.check_marks(layout, marks, limits, kept_dots) succeeds

  // With space for everything, the marked zones have the same dots, and no other cell is merged.
  endless = Budget { ..budget, messages: Int.max_value() }
  ample = dotcoder.encode_with_marks(plan, counts, threshold, endless, serial, marks, limits)
  dots = dotcoder.decode(plan, ample.messages).dots
  expect dots.filter(dot => marks.has(dot.zone)) == kept_dots.filter(dot => marks.has(dot.zone))
  expect dots.all(dot => marks.has(dot.zone) or dot.count == counts[dot.y * layout.width + dot.x])
  if ample.messages.size <= budget.messages { expect encoded == ample }
}

test "a site limit that's only just kept changes no byte" (seed: Int) {
  var rng = random.new(seed)
  layout = random_layout(edit rng)
  (plan, counts) = (layout.plan(), random_counts(layout, 6, edit rng))
  budget = Budget { message_bytes: 34 + rng.below(100), messages: 1 + rng.below(3) }
  unlimited = dotcoder.encode(plan, counts, 6, budget, 0)
  limits = Limits { site: unlimited.max_shift }
  expect dotcoder.encode_with_limits(plan, counts, 6, budget, 0, limits) == unlimited
}

test "no byte depends on the marks' order or repeats, or on an empty list of them" (seed: Int) {
  var rng = random.new(seed)
  layout = random_layout(edit rng)
  (plan, counts) = (layout.plan(), random_counts(layout, 6, edit rng))
  (marks, limits) = (random_marks(layout, edit rng), random_limits(layout, edit rng))
  budget = Budget { message_bytes: 34 + rng.below(100), messages: 1 + rng.below(3) }

  var jumbled = marks + marks.first_items(rng.below(3))
  rng.shuffle(edit jumbled)
  expect dotcoder.encode_with_marks(plan, counts, 6, budget, 0, jumbled, limits)
    == dotcoder.encode_with_marks(plan, counts, 6, budget, 0, marks, limits)
  expect dotcoder.encode_with_marks(plan, counts, 6, budget, 0, [], limits)
    == dotcoder.encode_with_limits(plan, counts, 6, budget, 0, limits)
}

// Returns the messages of a new crowd on this floor. They're short, so there are often several.
fn random_messages(layout: Layout, edit rng: random.Rng) -> List<List<u8>> {
  counts = random_counts(layout, 6, edit rng)
  dotcoder.encode(layout.plan(), counts, 6, Budget { message_bytes: 32, messages: 3 }, 0).messages
}

test "messages that are read one by one show just the picture's dots" (seed: Int) {
  var rng = random.new(seed)
  layout = random_layout(edit rng)
  (plan, messages) = (layout.plan(), random_messages(layout, edit rng))
  picture = dotcoder.decode(plan, messages)
  parts = messages.map(message => dotcoder.decode_part(plan, message))
  for index, part in parts {
    expect (part.index, part.message_count) == (index, messages.size)
    expect (part.serial, part.max_shift) == (picture.serial, picture.max_shift)
  }

  expect parts.flat_map(part => part.dots).sorted_by(dot => not dot.is_dense) == picture.dots
}

test "a message is refused if up to three bytes in a row are damaged" (seed: Int) {
  var rng = random.new(seed)
  layout = random_layout(edit rng)
  var messages = random_messages(layout, edit rng)
  which = rng.below(messages.size)
  (at, noise) = (rng.below(messages[which].size - 2), 1 + rng.below((1 << 24) - 1))
  for i in 0..3 { messages[which][at + i] ^= u8.wrap(noise >> (8 * i)) }
  expect dotcoder.decode(layout.plan(), messages) fails DecodeError.unreadable(which)
}

test "messages are refused by a plan that differs in one cell or fence" (seed: Int) {
  var rng = random.new(seed)
  layout = random_layout(edit rng)
  messages = random_messages(layout, edit rng)

  var other = copy layout
  cell = rng.below(layout.zones.size)
  (x, y) = (cell % layout.width, cell / layout.width)
  match rng.below(3) {
    0 => other.zones[cell] = none
    1 => other.zones[cell] = 7
    else => other.fences.push(Fence { x, y, side: Side.all[rng.below(2)] })
  }

  // A fence along a wall, for one, changes nothing.
  if other.plan() == layout.plan() { return }
  expect dotcoder.decode(other.plan(), messages) fails :unreadable(0)
}

test "a mix of two pictures with one serial number is never shown as a whole" (seed: Int) {
  var rng = random.new(seed)
  layout = random_layout(edit rng)
  (ours, theirs) = (random_messages(layout, edit rng), random_messages(layout, edit rng))
  mix = List.filled_by(min(ours.size, theirs.size), i => if rng.chance(0.5) {
    ours[i]
  } else {
    theirs[i]
  })

  if mix == ours or mix == theirs { return }
  expect dotcoder.decode(layout.plan(), mix) fails _
}
