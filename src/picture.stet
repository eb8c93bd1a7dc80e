// The receiver's side: turns messages into dots to draw.

import ./message { Entry, Message }
import ./numbers { Unreadable }
import ./packing { Summary }
import ./plan { Plan, Zone }

// A dense dot is one cell's own count. Any other stands for people who are up to the picture's
// `max_shift` steps away.
pub data Dot { x: Int, y: Int, zone: Zone, count: Int, is_dense: Bool }

// Everybody on the floor. The dense dots come first, and each kind goes row by row.
pub type Picture {
  pub readonly serial: u8,
  pub readonly max_shift: Int,
  pub readonly dots: List<Dot>,
}

// What one message says. Its dots are right, but unless `message_count` is 1 they aren't everybody.
pub data Part { serial: u8, index: Int, message_count: Int, max_shift: Int, dots: List<Dot> }

// `unreadable` has a position in the list that was given, and `missing` has a Part's index.
pub type DecodeError = unreadable(Int) | missing(Int) | mixed_pictures

DecodeError is Shown {
  fn text(self) -> Text {
    match self {
      :unreadable(at) => "the message at position {at} is damaged, or was made for another plan"
      :missing(index) => "the picture's message with index {index} is missing"
      :mixed_pictures => "the messages aren't all of one picture"
    }
  }
}

pub fn Picture.total_in(self, zone: Zone) -> Int {
  @dots.sum(dot => if dot.zone == zone { dot.count } else { 0 })
}

pub fn decode_part(plan: Plan, bytes: [u8]) -> Part fails DecodeError {
  received = message.read(plan, bytes) catch Unreadable(_) { fail :unreadable(0) }
  header = received.header
  Part {
    serial: header.serial,
    index: header.index,
    message_count: header.last_index + 1,
    max_shift: header.max_shift,
    dots: dots_of(plan, received.dense, received.ordinary),
  }
}

pub fn decode(plan: Plan, messages: [List<u8>]) -> Picture fails DecodeError {
  var parts = List<Message>()
  for at, bytes in messages {
    parts.push(message.read(plan, bytes) catch Unreadable(_) { fail :unreadable(at) })
  }

  parts.sort_by_int(part => part.header.index)
  parts.dedup()
  first = parts.first()?.header else fail :missing(0)
  if parts.any(part => message.Header { ..part.header, index: first.index } != first) {
    fail :mixed_pictures
  }

  var summary = Summary { dense: [], ordinary: [], max_shift: first.max_shift }
  for index, part in parts {
    if part.header.index < index { fail :mixed_pictures }
    if part.header.index > index { fail :missing(index) }
    summary.dense.extend(part.dense)
    summary.ordinary.extend(part.ordinary)
  }

  if parts.size <= first.last_index { fail :missing(parts.size) }

  // Two pictures can have the same tag by chance, but then a mix of them would have another.
  if parts.size > 1 and summary.tag() != first.tag { fail :mixed_pictures }

  // No floor holds so many that the total overflows, and `total_in` would panic if it did.
  dots = dots_of(plan, summary.dense, summary.ordinary)
  var total = 0
  for dot in dots {
    total = total.checked_add(dot.count) else fail :unreadable(0)
  }

  Picture { serial: first.serial, max_shift: first.max_shift, dots }
}

fn dots_of(plan: Plan, dense: [Entry], ordinary: [Entry]) -> List<Dot> {
  var dots = List<Dot>()
  for entry in dense { dots.push(dot_of(plan, entry, true)) }
  for entry in ordinary { dots.push(dot_of(plan, entry, false)) }
  dots
}

fn dot_of(plan: Plan, entry: Entry, is_dense: Bool) -> Dot {
  cell = plan.cell_of_rank(entry.rank)
  (x, y) = (cell % plan.width, cell / plan.width)
  zone = plan.zone_at(x, y) else panic("every rank that was read is a floor cell's")
  Dot { x, y, zone, count: entry.count, is_dense }
}
