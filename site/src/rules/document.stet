// What's kept in the browser or in a file. The plan is worked out from it afresh, so nothing that's
// saved can break the plan's rules.
import json { Json }
import ./museum { Museum }
import ./plan { Job }

// `previous` is the plan from before the latest change, which the next one stays close to.
pub data Document { museum: Museum, previous: List<Job> = [] }
pub Document is Json

pub fn parse(text: Str) -> Document? { json.try_decode<Document>(text) }
