// The museum that's being planned, which is saved in the browser, and its plan.
import storage
import ./rules/document { Document }
import ./rules/planner
import ./rules/sample

live store = storage.slot("museum", Document { museum: sample.museum() }, from_text: document.parse)

pub live museum = @store.value.museum
pub live is_unreadable = @store.is_unreadable
pub live proposal = planner.propose(@museum, @store.value.previous)
pub live plan = @proposal.plan
pub live neglected = planner.neglect(@museum)
