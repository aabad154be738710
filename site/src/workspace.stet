// The plan that's open, and what follows from it.
import ./rules/examples
import ./rules/report

pub var plan = examples.race_day()

// This is none while the outline's cycle is too long to unroll.
pub live findings = report.assess(@plan)
