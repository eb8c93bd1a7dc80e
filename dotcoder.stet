// Reduces counts of people on a floor to a few weighted dots, for radios with very short messages.

pub module

import ./src/encoding
import ./src/limits { CheckedLimits }
import ./src/marks
import ./src/message { are_readable, is_padded, is_readable, padded_is_unreadable }
import ./src/picture
import ./src/plan
import ./src/rules

pub type MessageCount = encoding.MessageCount

pub type Plan = plan.Plan
pub type PlanError = plan.PlanError
pub type Zone = plan.Zone
pub type Fence = plan.Fence
pub type Side = plan.Side

pub type Budget = encoding.Budget
pub type Encoded = encoding.Encoded
pub type EncodeError = encoding.EncodeError

pub type Limits = limits.Limits
pub type ZoneLimit = limits.ZoneLimit
pub type LimitError = limits.LimitError

pub type MarkError = marks.MarkError

pub type Picture = picture.Picture
pub type BoundedPicture = picture.BoundedPicture
pub type Dot = picture.Dot
pub type Part = picture.Part
pub type DecodeError = picture.DecodeError

// Turns a count for each cell, row by row, into messages. A cell whose count is above the danger
// threshold is sent as it is, and the others are merged until they fit the budget. The serial
// number is the caller's, for a receiver to tell one picture from the next.
pub fn encode(
  plan: Plan,
  counts: [u32],
  danger_threshold: u32,
  budget: Budget,
  serial: u8,
) -> Encoded fails EncodeError {
  // If all the messages arrive, in any order and with any repeats, they decode to a picture that
  // keeps each zone's total, the barriers, the dense cells and its own bound on the shift.
  claim if succeeds {
    every arrived: List<List<u8>> {
      if rules.are_same_set(arrived, result.messages) {
        decode(plan, arrived) returns seen
          and seen.serial == serial
          and seen.max_shift == result.max_shift
          and rules.is_faithful(plan, counts, danger_threshold, seen)
      }
    }
  }

  // No message is too long, and each one that's over the budget is reported.
  claim if succeeds {
    every bytes in result.messages { bytes.size <= budget.message_bytes }
  }

  claim if succeeds {
    result.extra_messages == max(result.messages.size - budget.messages, 0)
  }

  // Counts that don't match the plan are refused, and no others are if a message has 80 bytes.
  claim if rules.are_counts_of(plan, counts) and budget.message_bytes >= 80 { succeeds }
  claim if succeeds { rules.are_counts_of(plan, counts) }

  encoding.encode(plan, counts, danger_threshold, budget, serial)
}

// Does the same, but shifts nobody farther than their limit, even if that takes extra messages.
// Each zone that's named gets a bound of its own, which `decode_with_bounds` gives.
pub fn encode_with_limits(
  plan: Plan,
  counts: [u32],
  danger_threshold: u32,
  budget: Budget,
  serial: u8,
  limits: Limits,
) -> Encoded fails EncodeError | LimitError {
  // If all the messages arrive, they decode to a picture that keeps all that `encode`'s does.
  // Nobody walks farther than their zone's bound, and no bound is above a limit that applies.
  claim if succeeds {
    every arrived: List<List<u8>> {
      if rules.are_same_set(arrived, result.messages) {
        decode_with_bounds(plan, arrived) returns seen
          and seen.picture.serial == serial
          and seen.picture.max_shift == result.max_shift
          and rules.is_faithful(plan, counts, danger_threshold, seen.picture)
          and rules.keeps_zone_bounds(plan, counts, danger_threshold, seen)
          and rules.keeps_limits(limits, seen)
      }
    }
  }

  claim if succeeds {
    every bytes in result.messages { bytes.size <= budget.message_bytes }
  }

  claim if succeeds {
    result.extra_messages == max(result.messages.size - budget.messages, 0)
  }

  // Bad counts and bad limits are refused, and nothing else is if a message has 80 bytes.
  claim if rules.are_counts_of(plan, counts)
      and rules.are_limits_of(plan, limits)
      and budget.message_bytes >= 80 {
    succeeds
  }

  claim if succeeds {
    rules.are_counts_of(plan, counts) and rules.are_limits_of(plan, limits)
  }

  encoding.encode(plan, counts, danger_threshold, budget, serial, CheckedLimits(plan, limits))
}

// Does the same, but sends each zone in `total_only` as one dot, and spends the airtime that's
// saved on the others. Its dense cells are still sent as they are, and it only gets more dots where
// a barrier or a limit rules out one. If the marks would cost an extra message, or get the crowd
// refused, the answer is that of `encode_with_limits`.
pub fn encode_with_marks(
  plan: Plan,
  counts: [u32],
  danger_threshold: u32,
  budget: Budget,
  serial: u8,
  total_only: [Zone],
  limits: Limits = Limits {},
) -> Encoded fails EncodeError | LimitError | MarkError {
  // Whatever is marked, the picture keeps all that `encode_with_limits`'s does.
  claim if succeeds {
    every arrived: List<List<u8>> {
      if rules.are_same_set(arrived, result.messages) {
        decode_with_bounds(plan, arrived) returns seen
          and seen.picture.serial == serial
          and seen.picture.max_shift == result.max_shift
          and rules.is_faithful(plan, counts, danger_threshold, seen.picture)
          and rules.keeps_zone_bounds(plan, counts, danger_threshold, seen)
          and rules.keeps_limits(limits, seen)
      }
    }
  }

  claim if succeeds {
    every bytes in result.messages { bytes.size <= budget.message_bytes }
  }

  claim if succeeds {
    result.extra_messages == max(result.messages.size - budget.messages, 0)
  }

  // Bad counts, limits and marks are refused, and nothing else is if a message has 80 bytes.
  spec is_good = rules.are_counts_of(plan, counts)
    and rules.are_limits_of(plan, limits)
    and rules.are_marks_of(plan, total_only)
  claim if is_good and budget.message_bytes >= 80 { succeeds }
  claim if succeeds { is_good }

  // Marks that are in the plan never add a refusal or an extra message.
  claim if rules.are_marks_of(plan, total_only)
      and encode_with_limits(plan, counts, danger_threshold, budget, serial, limits) returns plain {
    succeeds and result.extra_messages <= plain.extra_messages
  }

  checked_limits = CheckedLimits(plan, limits)
  marked = marks.checked(plan, total_only)
  marks.encode_or_give_way(plan, counts, danger_threshold, budget, serial, checked_limits, marked)
}

// Whether a crowd is refused doesn't depend on how many messages the budget has.
pub proof fn refusal_ignores_the_budget(
  plan: Plan,
  counts: [u32],
  threshold: u32,
  a: Budget,
  b: Budget,
  serial: u8,
  total_only: [Zone],
  limits: Limits,
) {
  require a.message_bytes == b.message_bytes

  claim not (encode(plan, counts, threshold, a, serial) returns _
    and encode(plan, counts, threshold, b, serial) fails _)
  claim not (encode_with_limits(plan, counts, threshold, a, serial, limits) returns _
    and encode_with_limits(plan, counts, threshold, b, serial, limits) fails _)
  claim not (encode_with_marks(plan, counts, threshold, a, serial, total_only, limits) returns _
    and encode_with_marks(plan, counts, threshold, b, serial, total_only, limits) fails _)
}

// Rebuilds a picture from all of its messages, which may be in any order and may repeat.
pub fn decode(plan: Plan, messages: [List<u8>]) -> Picture fails DecodeError {
  // Whatever arrives, this ends without a crash, and gives only dots that can be drawn.
  claim never panics
  claim terminates
  claim if succeeds {
    every dot in result.dots { picture.is_on_floor(plan, dot) }
  }

  // It refuses a set with a message that's unreadable, is missing or disagrees with another.
  claim if succeeds { picture.is_one_picture(plan, messages) }

  // A padded message is refused as damaged, with its position unless an earlier one is damaged too.
  claim if succeeds {
    every bytes in messages { not is_padded(plan, bytes) }
  }

  claim every at, bytes in messages {
    if is_padded(plan, bytes) and are_readable(plan, messages[..at]) {
      fails DecodeError.unreadable(at)
    }
  }

  prove every bytes in messages {
    if is_padded(plan, bytes) { not is_readable(plan, bytes) }
  } by {
    padded_is_unreadable(plan, bytes)
  }

  picture.decode(plan, messages)
}

// Does the same, for a steward who also wants to know how far the people of each zone were shifted.
pub fn decode_with_bounds(plan: Plan, messages: [List<u8>]) -> BoundedPicture fails DecodeError {
  claim never panics
  claim terminates

  // It accepts just what `decode` does, and gives the same picture.
  claim succeeds == (decode(plan, messages) succeeds)
  claim if succeeds { decode(plan, messages) == result.picture }

  picture.decode_with_bounds(plan, messages)
}

// Reads one message alone: to see which picture it's of, or to show its dots while others are late.
pub fn decode_part(plan: Plan, message: [u8]) -> Part fails DecodeError {
  // Whatever arrives, this ends without a crash, and gives only dots that can be drawn.
  claim never panics
  claim terminates
  claim if succeeds {
    every dot in result.dots { picture.is_on_floor(plan, dot) }
  }

  // A padded message is refused as damaged.
  claim if is_padded(plan, message) { fails DecodeError.unreadable(0) }

  proof padded_is_unreadable(plan, message)
  picture.decode_part(plan, message)
}
