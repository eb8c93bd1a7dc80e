// The receiver's side: turns messages into dots to draw.

part showing

import ./bits { Unreadable }
import ./bounds { bound_in }
import ./message { Entry, Header, Message, are_readable, is_readable }
import ./packing { Summary, carry, is_whole }
import ./plan { Plan, Zone }

// A dense dot is one cell's own count. Any other stands for people who are up to the picture's
// `max_shift` steps away.
pub data Dot { x: Int, y: Int, zone: Zone, count: Int, is_dense: Bool }

// Everybody on the floor. The dense dots come first, and each kind goes row by row.
pub type Picture {
  pub readonly serial: u8,
  pub readonly max_shift: Int,
  pub readonly dots: List<Dot>,
}
  claim every dot in @dots { dot.count > 0 }
  claim @dots.sum(dot => dot.count) <= Int.max_value()

// A picture, with a bound on the shift in each zone. The bounds aren't a field of Picture, since a
// new field would break the programs whose patterns list all of its fields.
pub type BoundedPicture { pub readonly picture: Picture, bounds: Map<Zone, Int> }

BoundedPicture is Equal

// What one message says. Its dots are right, but unless `message_count` is 1 they aren't everybody.
pub data Part { serial: u8, index: Int, message_count: Int, max_shift: Int, dots: List<Dot> }

// `unreadable` has a position in the list that was given, and `missing` has a Part's index.
pub type DecodeError = unreadable(Int) | missing(Int) | mixed_pictures

DecodeError is Shown {
  fn text(self) -> Text {
    match self {
      :unreadable(at) => "the message at position {at} is damaged, or was made for another plan"
      :missing(index) => "the picture's message with index {index} is missing"
      :mixed_pictures => "the messages aren't all of one picture"
    }
  }
}

pub fn Picture.total_in(self, zone: Zone) -> Int {
  claim never panics
  claim result == total_of(@dots, zone)

  @dots.sum(dot => if dot.zone == zone { dot.count } else { 0 })
}

// For a zone that the sender named, returns the longest walk that anybody there has to their dot.
// For any other, it's the picture's `max_shift`.
pub fn BoundedPicture.max_shift_in(self, zone: Zone) -> Int {
  claim never panics

  @bounds.get(zone) else @picture.max_shift
}

pub fn decode_part(plan: Plan, bytes: [u8]) -> Part fails DecodeError {
  claim if succeeds {
    every dot in result.dots { is_on_floor(plan, dot) }
  }

  claim succeeds == is_readable(plan, bytes)
  claim if succeeds {
    message.read(plan, bytes) returns sent and shows_part(plan, result, sent)
  }

  received = message.read(plan, bytes) catch Unreadable(_) { fail :unreadable(0) }
  header = received.header
  Part {
    serial: header.serial,
    index: header.index,
    message_count: header.last_index + 1,
    max_shift: header.max_shift,
    dots: dots_of(plan, received.dense, received.ordinary),
  }
}

pub fn decode(plan: Plan, messages: [List<u8>]) -> Picture fails DecodeError {
  decode_with_bounds(plan, messages).picture
}

pub fn decode_with_bounds(plan: Plan, messages: [List<u8>]) -> BoundedPicture fails DecodeError {
  claim if succeeds {
    every dot in result.picture.dots { is_on_floor(plan, dot) }
  }

  claim if succeeds { is_one_picture(plan, messages) }
  claim every at in 0..messages.size {
    if is_first_unreadable(plan, messages, at) { fails DecodeError.unreadable(at) }
  }

  claim every sent: Summary {
    every serial: u8 {
      if sent.is_sent_as(plan, serial, messages) and sent.total() <= Int.max_value() {
        succeeds
          and result.picture.serial == serial
          and shows(plan, result.picture, sent)
          and shows_bounds(plan, result, sent)
      }
    }
  }

  parts = parts_of(plan, messages)
  first = parts[0].header
  summary = joined(parts)

  // Two pictures can have the same tag by chance, but then a mix of them would have another.
  if parts.size > 1 and summary.tag() != first.tag { fail :mixed_pictures }

  // No floor holds so many that the total overflows, and `total_in` would panic if it did.
  dots = dots_of(plan, summary.dense, summary.ordinary)
  var total = 0
  prove dots.sum(dot => dot.count) == summary.total() by { totals_agree(plan, summary, dots) }
  for at, dot in dots {
    prove dots[..at + 1].sum(each => each.count) <= dots.sum(each => each.count)
    total = total.checked_add(dot.count) else fail :unreadable(0)
  }

  BoundedPicture {
    picture: Picture { serial: first.serial, max_shift: first.max_shift, dots },
    bounds: bounds.by_zone(plan, summary.bounds),
  }
}

// Returns the one whole set of parts that the messages are, or fails.
fn parts_of(plan: Plan, messages: [List<u8>]) -> List<Message> fails DecodeError {
  claim if succeeds { is_whole(result) and carry(plan, messages, result) }
  claim if succeeds {
    every part in result { part.is_possible(plan) }
  }

  claim every sent: List<Message> {
    if is_whole(sent) and carry(plan, messages, sent) { succeeds and result == sent }
  }

  claim every at in 0..messages.size {
    if is_first_unreadable(plan, messages, at) { fails DecodeError.unreadable(at) }
  }

  arrived = read_all(plan, messages)
  prove every sent: List<Message> {
    if carry(plan, messages, sent) { have_same_items(arrived, sent) }
  }

  in_order(arrived)
}

fn read_all(plan: Plan, messages: [List<u8>]) -> List<Message> fails DecodeError {
  claim succeeds == are_readable(plan, messages)
  claim if succeeds {
    result.size == messages.size
      and every at, bytes in messages { message.read(plan, bytes) == result[at] }
  }

  claim if succeeds {
    every part in result { part.is_possible(plan) }
  }

  claim every at in 0..messages.size {
    if is_first_unreadable(plan, messages, at) { fails DecodeError.unreadable(at) }
  }

  var parts = List<Message>()
  for at, bytes in messages {
    parts.push(message.read(plan, bytes) catch Unreadable(_) { fail :unreadable(at) })
  }

  parts
}

// Sorts the parts and drops repeats. Fails unless that leaves one whole set.
fn in_order(take parts: List<Message>) -> List<Message> fails DecodeError {
  proved require every part in parts { part.header.index <= part.header.last_index }
  claim if succeeds { is_whole(result) and have_same_items(result, old parts) }
  claim every sent: List<Message> {
    if is_whole(sent) and have_same_items(old parts, sent) { succeeds and result == sent }
  }

  parts.sort_by_int(part => part.header.index)
  parts.dedup()
  prove have_same_items(parts, old parts)
  prove every sent: List<Message> {
    if is_whole(sent) and have_same_items(old parts, sent) { parts == sent }
  } by {
    only_one_order(parts, sent)
  }

  first = parts.first()?.header else fail :missing(0)
  if parts.any(part => Header { ..part.header, index: first.index } != first) {
    fail :mixed_pictures
  }

  for index, part in parts {
    if part.header.index < index { fail :mixed_pictures }
    if part.header.index > index { fail :missing(index) }
  }

  if parts.size <= first.last_index { fail :missing(parts.size) }
  parts
}

fn joined(parts: [Message]) -> Summary {
  proved require parts.size > 0
  claim result.dense == parts.flat_map(part => part.dense)
  claim result.ordinary == parts.flat_map(part => part.ordinary)
  claim result.bounds == parts.flat_map(part => part.bounds)

  var summary = Summary { dense: [], ordinary: [], max_shift: parts[0].header.max_shift }
  for part in parts {
    summary.dense.extend(part.dense)
    summary.ordinary.extend(part.ordinary)
    summary.bounds.extend(part.bounds)
  }

  summary
}

fn dots_of(plan: Plan, dense: [Entry], ordinary: [Entry]) -> List<Dot> {
  proved require every entry in dense { message.is_possible(plan, entry) }
  proved require every entry in ordinary { message.is_possible(plan, entry) }
  claim are_dots_of(plan, dense, ordinary, result)
  claim every dot in result { is_on_floor(plan, dot) }

  var dots = List<Dot>()
  for entry in dense { dots.push(dot_of(plan, entry, true)) }
  for entry in ordinary { dots.push(dot_of(plan, entry, false)) }

  dots
}

fn dot_of(plan: Plan, entry: Entry, is_dense: Bool) -> Dot {
  proved require message.is_possible(plan, entry)
  claim stands_for(plan, entry, is_dense, result)

  cell = plan.cell_of_rank(entry.rank)
  (x, y) = (cell % plan.width, cell / plan.width)
  zone = plan.zone_at(x, y) else panic("every rank that was read is a floor cell's")
  Dot { x, y, zone, count: entry.count, is_dense }
}
