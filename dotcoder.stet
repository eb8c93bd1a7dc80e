// Reduces counts of people on a floor to a few weighted dots, for radios with very short messages.

pub module

import ./src/picture
import ./src/plan

pub type Plan = plan.Plan
pub type PlanError = plan.PlanError
pub type Zone = plan.Zone
pub type Fence = plan.Fence
pub type Side = plan.Side

pub type Picture = picture.Picture
pub type Dot = picture.Dot
pub type Part = picture.Part
pub type DecodeError = picture.DecodeError

// Rebuilds a picture from all of its messages, which may be in any order and may repeat.
pub fn decode(plan: Plan, messages: [List<u8>]) -> Picture fails DecodeError {
  picture.decode(plan, messages)
}

// Reads one message alone: to see which picture it's of, or to show its dots while others are late.
pub fn decode_part(plan: Plan, message: [u8]) -> Part fails DecodeError {
  picture.decode_part(plan, message)
}
