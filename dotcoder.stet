// Reduces counts of people on a floor to a few weighted dots, for radios with very short messages.

pub module

import ./src/plan

pub type Plan = plan.Plan
pub type PlanError = plan.PlanError
pub type Zone = plan.Zone
pub type Fence = plan.Fence
pub type Side = plan.Side
