import ./fixtures { grant_for, hamlet, house, pinned, roof }

test "a building is refused if it brings an id that's in use" {
  var museum = hamlet()
  expect museum.put_building(house(5, [roof(each(1, 5, 11, 90), 50)])) fails Misfit.id_taken
  expect museum.put_building(house(5, [roof(51, 50), roof(51, 60)])) fails Misfit.id_taken
  expect museum.put_building(house(each(11, 90), [])) fails Misfit.id_taken
  expect museum == hamlet()
}

test "a building takes its own place, and may keep its own parts' ids" {
  var museum = hamlet()
  museum.put_building(house(2, [roof(22, 50), roof(23, 50)]))
  expect museum.buildings.map(it => it.id) == [1, 2, 3, 4]
  expect museum.part(21) is none and museum.part(22) == roof(22, 50)
}

test "a building is refused with a pin outside the plan's years" {
  var museum = hamlet()
  part = pinned(roof(51, 50), each(2026, 2042))
  expect museum.put_building(house(5, [part])) fails Misfit.bad_pin
}

test "a building is refused with a part that's pinned twice in a year" {
  var museum = hamlet(), part = pinned(roof(51, 50), 2030)
  part.pins.push(Pin { year: 2030, waits_from: 2029 })
  expect museum.put_building(house(5, [part])) fails Misfit.bad_pin
}

test "a grant is refused without a building, with its years reversed, or with a taken id" {
  var museum = hamlet()
  expect museum.put_grant(grant_for(1, 1, 2031, 2028)) fails Misfit.backward_years
  expect museum.put_grant(grant_for(5, 1, 2027, 2027)) fails Misfit.no_such_building
  expect museum.put_grant(grant_for(1, 1, 2027, 2027, id: each(2, 21))) fails Misfit.id_taken
  expect museum == hamlet()
}

test "new figures for a part leave its pins as they are" {
  var museum = hamlet()
  museum.put_building(house(3, [pinned(roof(31, 50), 2030)]))
  museum.resurvey(roof(31, 80))
  expect museum.part(31) == pinned(roof(31, 80), 2030)
}
