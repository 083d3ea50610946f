test "blood from the sacs moves on by one vessel at each flow" {
  var blood = Blood {
    capillaries: List.filled(2, Mix { oxygen: 6400 }),
    vessels: List.filled(vessel_count, Mix {}),
  }

  blood.flow()
  expect blood.vessels[..3].map(vessel => vessel.oxygen) == [800, 0, 0]
  blood.flow()
  expect blood.vessels[..3].map(vessel => vessel.oxygen) == [1450, 100, 0]
}

test "returning blood is shared evenly among the sacs" {
  var blood = Blood {
    capillaries: List.filled(4, Mix {}),
    vessels: List.filled(vessel_count, Mix {}),
  }

  blood.vessels[vessel_count - 1] = Mix { carbon_dioxide: 3200 }
  blood.flow()
  expect blood.capillaries == List.filled(4, Mix { carbon_dioxide: 100 })
}

test "blood that's the same all the way round stays so" {
  var blood = Blood(10)
  blood.vessels.fill(copy blood.vessels[0])
  for _ in 0..100 { blood.flow() }
  for vessel in 0..vessel_count {
    expect (blood.saturation(vessel) - 6200.0 / 6400.0).abs() < 0.002
  }
}

expect Blood(10).carbon_dioxide_share(0) == 0.0592
