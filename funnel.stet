// Counts how far keyed participants get through an ordered series of steps within a deadline.

pub module

import ./plan

pub type InvalidPlan = plan.InvalidPlan
