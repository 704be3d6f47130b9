// The museum that's being planned, and its plan.
import ./rules/planner
import ./rules/sample

pub var museum = sample.museum()
pub live proposal = planner.propose(@museum)
pub live plan = @proposal.plan
pub live neglected = planner.neglect(@museum)
