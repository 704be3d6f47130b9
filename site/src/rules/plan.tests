import ./fixtures { grant_for, house, logs, museum_of, roof, tar }
import ./museum { Building }

fn two_houses() -> List<Building> {
  [house(1, [roof(11, 60), tar(12, 70)]), house(2, [roof(21, 70), logs(22, 70)])]
}

fn payment(amount: Size) -> List<Payment> { [Payment { grant: 90, amount }] }

test "two jobs on a building pay for one scaffold" {
  var plan = Plan(museum_of(two_houses()))
  plan.book(0, [11, 12], [])
  expect plan.current().own_money() == 120_000 + 20_000 + 10_000
  expect plan.current().weeks() == 4 + 1 + 1
}

test "the last krone and the last week can be used, and no more" {
  var exact = Plan(museum_of(two_houses(), money: 240_000, weeks: 10))
  exact.book(0, [11], [])
  exact.book(1, [21], [])

  var poorer = Plan(museum_of(two_houses(), money: 239_999))
  poorer.book(0, [11], [])
  expect poorer.book(1, [21], []) fails Limit.money

  var busier = Plan(museum_of(two_houses(), weeks: 9))
  busier.book(0, [11], [])
  expect busier.book(1, [21], []) fails Limit.weeks
}

test "roofing closes a building, and tarring doesn't" {
  var plan = Plan(museum_of(two_houses(), min_open: 1))
  plan.book(1, [21], [])
  expect plan.book(0, [11], []) fails Limit.open_buildings
  plan.book(0, [12], [])
  plan.book(1, [21, 22], [])
  expect plan.current().open_count() == 1
}

test "a building that decay has closed can be repaired, though too few are open" {
  var plan = Plan(museum_of([house(1, [logs(11, 10)])], min_open: 1))
  plan.book(0, [11], [])
  plan.advance()
  expect plan.seasons.map(season => season.open_count()) == [0, 1]
}

test "a grant can't pay a building twice in a year" {
  var plan = Plan(museum_of(two_houses(), grants: [grant_for(1, 150_000, 2027, 2028)]))
  expect plan.book(0, [11], payment(1) + payment(2)) fails Limit.grant
}

test "a grant pays only for its building, in its years, up to the bill and its amount" {
  grant = grant_for(1, 150_000, 2027, 2028)
  var plan = Plan(museum_of(two_houses(), grants: [grant]))
  expect plan.book(1, [21], payment(1)) fails Limit.grant
  expect plan.book(0, [11], payment(130_001)) fails Limit.grant
  plan.book(0, [11], payment(130_000))
  expect plan.current().own_money() == 0

  plan.advance()
  expect plan.book(0, [12], payment(20_001)) fails Limit.grant
  plan.book(0, [12], payment(15_000))
  expect plan.left_of(grant) == 5_000

  plan.advance()
  expect plan.book(0, [12], payment(1)) fails Limit.grant
}
