// The receiver's side: turns messages into dots to draw.

import ./bits { Unreadable }
import ./message { Entry, Header, Message }
import ./packing { Summary }
import ./plan { Plan, Zone }

// A dense dot is one cell's own count. Any other stands for people who are up to the picture's
// `max_shift` steps away.
pub data Dot { x: Int, y: Int, zone: Zone, count: Int, is_dense: Bool }

// Everybody on the floor. The dense dots come first, and each kind goes row by row.
pub type Picture {
  pub readonly serial: u8,
  pub readonly max_shift: Int,
  pub readonly dots: List<Dot>,
}
  claim every dot in @dots { dot.count > 0 }
  claim @dots.sum(dot => dot.count) <= Int.max_value()

// What one message says. Its dots are right, but unless `message_count` is 1 they aren't everybody.
pub data Part { serial: u8, index: Int, message_count: Int, max_shift: Int, dots: List<Dot> }

// `unreadable` has a position in the list that was given, and `missing` has a Part's index.
pub type DecodeError = unreadable(Int) | missing(Int) | mixed_pictures

DecodeError is Shown {
  fn text(self) -> Text {
    match self {
      :unreadable(at) => "the message at position {at} is damaged, or was made for another plan"
      :missing(index) => "the picture's message with index {index} is missing"
      :mixed_pictures => "the messages aren't all of one picture"
    }
  }
}

// Whether the dot stands for somebody, on a floor cell of the zone that it names.
pub spec fn is_on_floor(plan: Plan, dot: Dot) -> Bool {
  dot.count > 0 and plan.zone_at(dot.x, dot.y) == dot.zone
}

pub fn Picture.total_in(self, zone: Zone) -> Int {
  claim never panics

  @dots.sum(dot => if dot.zone == zone { dot.count } else { 0 })
}

pub fn decode_part(plan: Plan, bytes: [u8]) -> Part fails DecodeError {
  claim if succeeds {
    every dot in result.dots { is_on_floor(plan, dot) }
  }

  received = message.read(plan, bytes) catch Unreadable(_) { fail :unreadable(0) }
  header = received.header
  Part {
    serial: header.serial,
    index: header.index,
    message_count: header.last_index + 1,
    max_shift: header.max_shift,
    dots: dots_of(plan, received.dense, received.ordinary),
  }
}

pub fn decode(plan: Plan, messages: [List<u8>]) -> Picture fails DecodeError {
  claim if succeeds {
    every dot in result.dots { is_on_floor(plan, dot) }
  }

  claim if succeeds { is_one_picture(plan, messages) }

  arrived = read_all(plan, messages)
  parts = in_order(arrived)
  prove every bytes in messages { message.read(plan, bytes) returns part and parts.has(part) }
  prove carry(plan, messages, parts)
  prove is_one_picture(plan, messages)
  first = parts[0].header
  summary = joined(parts)

  // Two pictures can have the same tag by chance, but then a mix of them would have another.
  if parts.size > 1 and summary.tag() != first.tag { fail :mixed_pictures }

  // No floor holds so many that the total overflows, and `total_in` would panic if it did.
  dots = dots_of(plan, summary.dense, summary.ordinary)
  var total = 0
  for dot in dots {
    total = total.checked_add(dot.count) else fail :unreadable(0)
  }

  Picture { serial: first.serial, max_shift: first.max_shift, dots }
}

// Whether the messages are all of one whole set, and include each of its parts.
pub spec fn is_one_picture(plan: Plan, messages: [List<u8>]) -> Bool {
  any parts: List<Message> { is_whole(parts) and carry(plan, messages, parts) }
}

// Whether the parts have every index in turn, and headers that agree on all else.
pub spec fn is_whole(parts: [Message]) -> Bool {
  parts.size > 0 and parts.size == parts[0].header.last_index + 1 and every i, part in parts {
    part.header.index == i and agree(part.header, parts[0].header)
  }
}

spec fn agree(a: Header, b: Header) -> Bool {
  a.serial == b.serial
    and a.last_index == b.last_index
    and a.tag == b.tag
    and a.max_shift == b.max_shift
}

// Whether the messages are these parts and no others, in any order and with any repeats.
pub spec fn carry(plan: Plan, messages: [List<u8>], parts: [Message]) -> Bool {
  (every bytes in messages { message.read(plan, bytes) returns part and parts.has(part) })
    and every part in parts {
      any bytes in messages { message.read(plan, bytes) returns found and found == part }
    }
}

fn read_all(plan: Plan, messages: [List<u8>]) -> List<Message> fails DecodeError {
  claim if succeeds {
    result.size == messages.size
      and every at, bytes in messages { message.read(plan, bytes) == result[at] }
  }

  claim if succeeds {
    every part in result { part.is_possible(plan) }
  }

  var parts = List<Message>()
  for at, bytes in messages {
    invariant parts.size == at and every i in 0..at { message.read(plan, messages[i]) == parts[i] }
    invariant every part in parts { part.is_possible(plan) }

    parts.push(message.read(plan, bytes) catch Unreadable(_) { fail :unreadable(at) })
  }

  parts
}

// Sorts the parts and drops repeats. Fails unless that leaves one whole set.
fn in_order(take parts: List<Message>) -> List<Message> fails DecodeError {
  proved require every part in parts { part.header.index <= part.header.last_index }
  claim if succeeds { is_whole(result) }
  claim if succeeds {
    every part in result { (old parts).has(part) }
  }

  claim if succeeds {
    every part in old parts { result.has(part) }
  }

  parts.sort_by_int(part => part.header.index)
  parts.dedup()
  first = parts.first()?.header else fail :missing(0)
  if parts.any(part => Header { ..part.header, index: first.index } != first) {
    fail :mixed_pictures
  }

  for index, part in parts {
    if part.header.index < index { fail :mixed_pictures }
    if part.header.index > index { fail :missing(index) }
  }

  if parts.size <= first.last_index { fail :missing(parts.size) }
  parts
}

fn joined(parts: [Message]) -> Summary {
  proved require parts.size > 0
  claim result.dense == parts.flat_map(part => part.dense)
  claim result.ordinary == parts.flat_map(part => part.ordinary)

  var summary = Summary { dense: [], ordinary: [], max_shift: parts[0].header.max_shift }
  for part in parts {
    summary.dense.extend(part.dense)
    summary.ordinary.extend(part.ordinary)
  }

  summary
}

fn dots_of(plan: Plan, dense: [Entry], ordinary: [Entry]) -> List<Dot> {
  proved require every entry in dense { message.is_possible(plan, entry) }
  proved require every entry in ordinary { message.is_possible(plan, entry) }
  claim every dot in result { is_on_floor(plan, dot) }

  var dots = List<Dot>()
  for entry in dense { dots.push(dot_of(plan, entry, true)) }
  for entry in ordinary { dots.push(dot_of(plan, entry, false)) }
  dots
}

fn dot_of(plan: Plan, entry: Entry, is_dense: Bool) -> Dot {
  proved require message.is_possible(plan, entry)
  claim is_on_floor(plan, result)

  cell = plan.cell_of_rank(entry.rank)
  (x, y) = (cell % plan.width, cell / plan.width)
  zone = plan.zone_at(x, y) else panic("every rank that was read is a floor cell's")
  Dot { x, y, zone, count: entry.count, is_dense }
}
