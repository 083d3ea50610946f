expect outdoor_air(10_000) == Mix { oxygen: 2090, carbon_dioxide: 4, nitrogen: 7906 }

test "pouring moves the same share of each gas" {
  var places = [Mix { oxygen: 200, carbon_dioxide: 40, nitrogen: 760 }, Mix { oxygen: 1 }]
  pour(edit places, 0, 1, 0.25)
  expect places[0] == Mix { oxygen: 150, carbon_dioxide: 30, nitrogen: 570 }
  expect places[1] == Mix { oxygen: 51, carbon_dioxide: 10, nitrogen: 190 }
}

test "a place gives no more than it has, and no less than nothing" {
  var air = outdoor_air(1000)
  expect air.remove(-3.0) == Mix {}
  expect air.remove(7.0) == outdoor_air(1000)
  expect air == Mix {}
}
