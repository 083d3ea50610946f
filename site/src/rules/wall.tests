import ./airway { sac_volume }
import ./gas { outdoor_air }

const spent_blood = Mix { oxygen: 4800, carbon_dioxide: 8000 }

test "oxygen crosses into spent blood, and carbon dioxide crosses out" {
  var air = Mix { oxygen: 42_240, carbon_dioxide: 20_000, nitrogen: 437_760 }, blood = spent_blood
  exchange(edit air, edit blood)

  // This air would balance 5760 of oxygen and 5000 of carbon dioxide.
  expect blood == Mix { oxygen: 5280, carbon_dioxide: 6501 }
  expect air == Mix { oxygen: 41_760, carbon_dioxide: 21_499, nitrogen: 437_760 }
}

test "each gas crosses the other way if the sac is staler than the blood" {
  var air = Mix { carbon_dioxide: 50_000, nitrogen: 450_000 }, blood = spent_blood
  exchange(edit air, edit blood)
  expect blood == Mix { oxygen: 2401, carbon_dioxide: 10_250 }
}

test "outdoor air all but fills the blood" {
  var air = outdoor_air(1_000_000), blood = spent_blood
  for _ in 0..20 { exchange(edit air, edit blood) }
  expect full_load - 10 <= blood.oxygen <= full_load
}

test "a last nanoliter stays put if it would tip the balance" {
  var air = Mix { carbon_dioxide: 3, nitrogen: 213_333 }, blood = Mix { carbon_dioxide: 3 }
  exchange(edit air, edit blood)
  expect blood.carbon_dioxide == 3
}

// Severinghaus (1979) fitted this formula to human blood. It takes mmHg, and the gases in a sac
// share 713 of those, since water vapor has the rest.
test "from empty blood to full, the curve follows a real person's" {
  percent = each(1..101)
  mmhg = F64(oxygen_level(Mix { oxygen: full_load * percent / 100 })) * 713.0 / 1_000_000.0
  error = 100.0 / (23_400.0 / (mmhg.powi(3) + 150.0 * mmhg) + 1.0) - F64(percent)

  // The long lines cut across the real curve, most of all at the foot of its S.
  allowed = match percent {
    1..=39 => 9.0
    40..=74 | 76..=89 => 3.5
    else => 1.75
  }

  expect error.abs() < allowed
}

// Real blood holds 20 mL of oxygen in 100 when it's full, and gains about 4 of carbon dioxide as
// that goes from 40 mmHg to 46 or 47.
test "carbon dioxide raises the blood's level about as steeply as a real person's" {
  rise = carbon_dioxide_level(Mix { carbon_dioxide: 7000 + full_load * 4 / 20 })
    - carbon_dioxide_level(Mix { carbon_dioxide: 7000 })
  expect 6.0 < F64(rise) * 713.0 / 1_000_000.0 < 7.5
}

type InSac = Int where 0 <= it <= 200_000
type InBlood = Int where 0 <= it <= 30_000

// Unless it's cleared, a sac keeps its nitrogen behind a pinch: over two thirds of it. Each gas is
// judged by itself, since one that leaves a sac makes the other a larger share of what's left.
test "the side that had less never ends with more" (
  in_sac: (InSac, InSac),
  held: (InBlood, InBlood),
) {
  sac = Mix { oxygen: in_sac.0, carbon_dioxide: in_sac.1, nitrogen: sac_volume * 2 / 3 }
  var air = copy sac, blood = Mix { oxygen: held.0, carbon_dioxide: held.1 }
  exchange(edit air, edit blood)

  oxygen = level_in_air(Mix { ..sac, oxygen: air.oxygen }, :oxygen)
  expect (blood.oxygen - held.0) * (oxygen - oxygen_level(blood)) >= 0
  carbon_dioxide = level_in_air(Mix { ..sac, carbon_dioxide: air.carbon_dioxide }, :carbon_dioxide)
  expect (blood.carbon_dioxide - held.1) * (carbon_dioxide - carbon_dioxide_level(blood)) >= 0
}

test "less crosses in a sac that has shrunk, and stops short of the balance" {
  var air = Mix { nitrogen: 25_000 }, blood = Mix { carbon_dioxide: 8001 }
  exchange(edit air, edit blood)

  // The usual 4,000 would have left the sac with 14%, and the blood with 3%.
  expect air.carbon_dioxide == 800
  expect level_in_air(air, :carbon_dioxide) < carbon_dioxide_level(blood)
}
