import ./fixtures { house, logs, roof, tar }

fn conditions(building: Building) -> List<Int> { building.parts.map(part => Int(part.condition)) }

test "each grade begins where the page says it does" {
  expect grade(70) == :sound and grade(69) == :worn
  expect grade(50) == :worn and grade(49) == :poor
  expect grade(21) == :poor and grade(20) == :critical
}

test "each point below 70 adds 1% to tarring, 2% to turf and 3% to timber" {
  expect price(roof(1, 70)) == 100_000
  expect price(tar(1, 60)) == 22_000
  expect price(roof(1, 60)) == 120_000
  expect price(logs(1, 60)) == 260_000
  expect price(logs(1, 0)) == 620_000
}

test "logs under a tight roof decay at their own rate" {
  expect conditions(weathered(house(1, [roof(2, 50), logs(3, 80), tar(4, 50)]))) == [47, 79, 42]
}

test "the worst leak rots the logs, and nothing else" {
  expect conditions(weathered(house(1, [roof(2, 49), logs(3, 80)]))) == [46, 78]
  expect conditions(weathered(house(1, [roof(2, 20), logs(3, 80), tar(4, 20)]))) == [17, 73, 12]
  expect conditions(weathered(house(1, [roof(2, 90), logs(3, 80), tar(4, 5)]))) == [87, 76, 0]
}

test "a new roof stops the rot, but doesn't mend the logs" {
  mended = repaired(house(1, [roof(2, 10), logs(3, 40)]), [2])
  expect conditions(mended) == [100, 40]
  expect conditions(weathered(mended)) == [97, 39]
}

test "only critical timber makes a building unsafe" {
  expect is_safe(house(1, [roof(2, 0), logs(3, 21), tar(4, 0)]))
  expect not is_safe(house(1, [roof(2, 100), logs(3, 20)]))
}
