// How figures are written on the page.
import ../rules/museum { Misfit }
import ../rules/record { ClosedYear }
import ../rules/season { Limit }

pub fn kroner(amount: Int) -> Text { "kr\u{a0}{amount.with_commas()}" }

// An amount that's added or saved.
pub fn difference(amount: Int) -> Text {
  sign = if amount > 0 { "+" } else if amount < 0 { "−" } else { "" }
  "{sign}{kroner(amount.abs())}"
}

pub fn against_budget(closed: ClosedYear) -> Text {
  unspent = closed.difference()
  gap = if unspent > 0 {
    "{kroner(unspent)} under"
  } else if unspent < 0 {
    "{kroner(-unspent)} over"
  } else {
    "just"
  }

  "{gap} the year's {kroner(closed.budget)}"
}

// An amount for a narrow column, such as 230k or 1.85m.
pub fn rounded(amount: Int) -> Text {
  if amount < 1_000 { return "{amount}" }
  if amount < 999_500 { "{(amount + 500) / 1_000}k" } else { "{(F64(amount) / 1e6).to_fixed(2)}m" }
}

expect [0, 999, 1_500, 999_499, 999_500, 1_843_000].map(rounded)
  == ["0", "999", "2k", "999k", "1.00m", "1.84m"]

pub fn listed(items: [Text]) -> Text {
  if items.size < 2 { return items.join("") }
  "{items[..items.size - 1].join(", ")} and {items[items.size - 1]}"
}

expect listed(["a"]) == "a" and listed(["a", "b", "c"]) == "a, b and c"

// A form checks its own fields, so it meets the first three only if the museum is changed while
// it's open.
pub table misfit_message(misfit: Misfit) -> Str {
  :no_such_building        => "That building has been removed. Choose another."
  :backward_years          => "The last year can't be before the first."
  :id_taken or :bad_pin    => "The museum has changed since this form was opened. Cancel, and open it again."
  :has_paid_more           => "The amount can't be less than this grant has already paid."
  :has_paid_elsewhere      => "This grant has already paid for work, so its building can't change."
  :has_paid_in_other_years => "The years have to include each one in which this grant has paid."
}

pub fn obstacles(limits: [Limit]) -> Text { listed(limits.map(limit => Text(obstacle(limit)))) }

table obstacle(limit: Limit) -> Str {
  :money          => "the year doesn't have the money"
  :weeks          => "the year doesn't have the carpenter weeks"
  :open_buildings => "too few buildings would be open"
  :grant          => "the grant can't pay for it"
}
