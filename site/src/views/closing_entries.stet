// What has been ticked and typed in the form that closes a year, and the outcome that it gives.
import ../rules/building_year { BuildingYear }
import ../rules/closing { Outcome, Overpayment }
import ../rules/museum { Grant, Kroner }
import ../rules/plan { Plan }
import ../rules/record { Price }
import ../rules/wear
import ./amount { Amount }

// `ticks` has each part that's listed. `typed` has the fields that have been typed in, by their id.
pub data Entries {
  ticks: Map<Int, Bool>,
  typed: Map<Int, Text> = Map(),
  carries_difference: Bool = false,
}

pub fn Entries.as_planned(plan: Plan) -> Entries {
  Entries { ticks: Map.of(plan.seasons[0].entries.flat_map(it => it.repairs), id => (id, true)) }
}

pub type Subject = repair(part_name: Text) | scaffold | payment(Grant)

// A field for kroner. `id` is that of the part, of the scaffold's building or of the grant, and
// `start` is the sum that's filled in. The field of a job that isn't ticked doesn't count.
pub data Sum { key id: Int, subject: Subject, start: Price, counts: Bool = true }

// A building's fields: one for each part that's listed, and if any of those is ticked, one for the
// scaffold and one for each grant that's running.
pub fn Entries.sums(self, plan: Plan, entry: BuildingYear) -> List<Sum> {
  building = entry.building
  var sums = List<Sum>()
  for part in building.parts {
    counts = @ticks.get(part.id) else continue
    sums.push(Sum { id: part.id, subject: :repair(part.name), start: wear.price(part), counts })
  }

  if not sums.any(sum => sum.counts) { return sums }
  sums.push(Sum { id: building.id, subject: :scaffold, start: building.scaffold_cost })
  for grant in plan.museum.grants {
    if not grant.covers(building.id, plan.museum.first_year) { continue }
    sums.push(Sum { id: grant.id, subject: :payment(grant), start: entry.paid_by(grant.id) })
  }

  sums
}

pub fn Entries.text(self, sum: Sum) -> Text { @typed.get(sum.id) else sum.start.with_commas() }

// Damage can take a price beyond any sum that may be typed, so what was filled in always stands.
fn Entries.read(self, sum: Sum) -> Price? {
  if @text(sum) == sum.start.with_commas() { return sum.start }
  (try Amount.read(@text(sum))).kroner
}

// It's none while a field that counts can't be read. `every_cost` takes the place of those typed.
pub fn Entries.outcome(self, plan: Plan, every_cost: Price? = none) -> Outcome? {
  var outcome = Outcome { carries_difference: @carries_difference }
  for entry in plan.seasons[0].entries {
    for sum in @sums(plan, entry) {
      if not sum.counts { continue }
      match sum.subject {
        :repair(_) => outcome.repairs[sum.id] = every_cost else try @read(sum)
        :scaffold => outcome.scaffolds[sum.id] = every_cost else try @read(sum)
        :payment(_) => outcome.payments[sum.id] = Kroner(try @read(sum))
      }
    }
  }

  outcome
}

// Why a field is marked.
pub type Problem = unreadable | overpaid(Overpayment)

// `outcome` is what these entries give, so payments are judged only once every field can be read.
pub fn Entries.problem(self, plan: Plan, outcome: Outcome?, sum: Sum) -> Problem? {
  if sum.counts and @read(sum) is none { return :unreadable }
  :payment(grant) = sum.subject else return none
  :overpaid(try closing.overpayment(plan, try outcome, grant))
}

// The names of the buildings that have a marked field.
pub fn Entries.marked_buildings(self, plan: Plan, outcome: Outcome?) -> List<Text> {
  plan.seasons[0].entries.filter_map(entry => {
    is_marked = @sums(plan, entry).any(sum => @problem(plan, outcome, sum) is not none)
    if is_marked { entry.building.name } else { none }
  })
}
