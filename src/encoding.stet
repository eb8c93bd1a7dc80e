// The sender's side: turns counts into messages that fit a budget.
//
// `Crowd.picture_for` says which picture is sent. crowd.stet splits the counts, fitting.stet merges
// dots until they fit, and fallback.stet deals with messages that can barely hold a dot.

part crowd, faithful, fallback, fitting

import ./anchors
import ./bounds { bound_in }
import ./gathering { Draft, Gathering }
import ./limits { CheckedLimits, no_limits }
import ./marks { MarkedDots }
import ./message { Entry, are_possible }
import ./packing { Packing, Summary, ample_bytes, any_order_will_do }
import ./picture {
  BoundedPicture, Dot, Picture, cell_of, shows, shows_bounds, stands_for, total_of,
}
import ./plan { Plan, Zone, max_cells, ranks_rise }
import ./rules {
  Homes, are_counts_of, are_homes, are_same_set, are_within_bounds, dense_cells, is_faithful,
  keeps_dense_cells, keeps_limits, keeps_people_near, keeps_zone_bounds, ordinary_counts, people_in,
}
import ./territories { are_spots }

pub type MessageCount = Int where it >= 1

// The most that one message can hold, and how many messages a picture should take.
pub data Budget { message_bytes: Size, messages: MessageCount = 1 }

// `extra_messages` is how many of the messages are over the budget. They all have to be sent.
pub data Encoded { messages: List<List<u8>>, extra_messages: Int, max_shift: Int }

pub type EncodeError = wrong_cell_count(Int, Int) | count_in_wall(Int, Int) | message_too_short

EncodeError is Shown {
  fn text(self) -> Text {
    match self {
      :wrong_cell_count(cells, given) => "the plan has {cells} cells, but {given} counts were given"
      :count_in_wall(x, y) => "people were counted at ({x}, {y}), which is a wall"
      :message_too_short => "message_bytes is too small for a header and one dot"
    }
  }
}

pub fn encode(
  plan: Plan,
  counts: [u32],
  danger_threshold: u32,
  budget: Budget,
  serial: u8,
  limits: CheckedLimits = no_limits(),
  marked: Set<Zone> = Set(),
) -> Encoded fails EncodeError {
  claim if are_counts_of(plan, counts) and budget.message_bytes >= ample_bytes { succeeds }
  claim if are_counts_of(plan, counts) { succeeds or fails EncodeError.message_too_short }
  claim if succeeds { are_counts_of(plan, counts) }
  claim if succeeds {
    every bytes in result.messages { bytes.size <= budget.message_bytes }
  }

  claim if succeeds {
    result.extra_messages == max(result.messages.size - budget.messages, 0)
  }

  claim if succeeds {
    every arrived: List<List<u8>> {
      if are_same_set(arrived, result.messages) {
        picture.decode_with_bounds(plan, arrived) returns seen
          and seen.picture.serial == serial
          and seen.picture.max_shift == result.max_shift
          and is_faithful(plan, counts, danger_threshold, seen.picture)
          and keeps_zone_bounds(plan, counts, danger_threshold, seen)
          and keeps_limits(limits.asked, seen)
      }
    }
  }

  crowd = Crowd.new(plan, counts, danger_threshold, limits, marked)
  packed = crowd.picture_for(budget) else fail :message_too_short

  proof summary_can_be_sent(plan, counts, danger_threshold, packed.summary, packed.draft)
  messages = packed.summary.write(plan, serial, packed.packing)
  prove every arrived: List<List<u8>> {
    if are_same_set(arrived, messages) { packed.summary.is_sent_as(plan, serial, arrived) }
  } by {
    any_order_will_do(plan, packed.summary, serial, messages, arrived)
  }

  prove every seen: BoundedPicture {
    if shows(plan, seen.picture, packed.summary) and shows_bounds(plan, seen, packed.summary) {
      is_faithful(plan, counts, danger_threshold, seen.picture)
        and keeps_zone_bounds(plan, counts, danger_threshold, seen)
        and keeps_limits(limits.asked, seen)
    }
  } by {
    picture_is_faithful(plan, counts, danger_threshold, packed.summary, packed.draft, seen.picture)
    zone_bounds_hold(plan, counts, danger_threshold, packed.summary, packed.draft, seen)
  }

  Encoded {
    messages,
    extra_messages: max(packed.packing.cuts.size - budget.messages, 0),
    max_shift: packed.summary.max_shift,
  }
}

// Returns the picture to send, or none if the messages are too short. A budget gets its own picture
// unless there's a fallback, and its own would be refused or take extra messages.
fn Crowd.picture_for(self, budget: Budget) -> Packed? {
  if not @needs_fallback(budget.message_bytes) {
    return @own_picture(budget) else panic("with no fallback, every budget has its own picture")
  }

  fallback = try @fallback(budget.message_bytes)

  // The search starts at a budget of one, so if that has its own picture, this is it.
  if budget.messages == 1 { return fallback }
  if @own_picture(budget) is some(own) and own.meets(budget) { own } else { fallback }
}

// Returns the picture that comes of aiming at this budget, with extra messages if need be, or none
// if the messages are too short for it.
fn Crowd.own_picture(self, budget: Budget) -> Packed? {
  claim if budget.message_bytes >= ample_bytes { result is not none }
  claim if result is some(packed) {
    packed.is_picture_of(self, budget.message_bytes) and @allows(packed.summary)
  }

  @keeping_limits(@pack_afresh(budget, is_anchored: false), () => @anchored_picture(budget))
}

// Returns the picture that was merged freely if it keeps the limits, and otherwise makes one around
// anchors. Those aren't placed for the least walking, so they're only used if a limit needs them.
// Returns none if the messages are too short for the one or the other. It's inline because its
// proof is then many times faster.
inline fn Crowd.keeping_limits(self, take free: Packed?, anchored: fn() -> Packed?) -> Packed? {
  packed = try free
  if @allows(packed.summary) { packed } else { @checked(try anchored()) }
}

// Returns a picture that was made around anchors, once it's seen to keep the limits.
fn Crowd.checked(self, take anchored: Packed) -> Packed {
  proved require are_possible(@plan, anchored.summary.bounds)

  if not @allows(anchored.summary) { panic("anchors keep every limit") }
  anchored
}

// Returns the budget's picture around anchors, unless that overflows and a budget of one needs
// none.
fn Crowd.anchored_picture(self, budget: Budget) -> Packed? {
  claim if result is some(packed) { packed.is_picture_of(self, budget.message_bytes) }

  anchored = try @pack_afresh(budget, is_anchored: true)
  if budget.messages == 1 or anchored.meets(budget) { return anchored }

  // Fewer dots can have a shorter longest walk. So a budget of one may need no anchors, and a
  // larger budget mustn't then take more messages than it does.
  coarse = @pack_afresh(Budget { ..budget, messages: 1 }, is_anchored: false) else return anchored
  if @allows(coarse.summary) { coarse } else { anchored }
}

// Does what `pack` does, with a gathering that's dropped afterward, since it takes much memory.
fn Crowd.pack_afresh(self, budget: Budget, is_anchored: Bool) -> Packed? {
  claim if budget.message_bytes >= ample_bytes { result is not none }
  claim if result is some(packed) { packed.is_picture_of(self, budget.message_bytes) }

  var gathering = @gather(is_anchored)
  pack(@plan, @dense, edit gathering, budget)
}
