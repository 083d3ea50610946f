// What "the side with less" means: the lower partial pressure, in millionths of an atmosphere.
//
// The wall's claims are judged by these definitions, which never run. They share nothing with the
// formulas in wall.stet, and must stay apart from them, or one slip would change both.
import ./gas { Mix }

// Dalton's law: each gas has the same share of the pressure as it has of the air.
pub spec fn in_air(amount: Int, air: Mix) -> Int {
  amount * 1_000_000 / max(air.oxygen + air.carbon_dioxide + air.nitrogen, 1)
}

// Hemoglobin's curve, through the points where one sac's blood is 75%, 90%, 97% and 100% full.
pub spec fn of_oxygen_in_blood(held: Int) -> Int {
  if held <= 4800 { return on_line(held, (0, 0), (4800, 57_600)) }
  if held <= 5760 { return on_line(held, (4800, 57_600), (5760, 84_480)) }
  if held <= 6208 { return on_line(held, (5760, 84_480), (6208, 126_592)) }
  on_line(held, (6208, 126_592), (6400, 210_112))
}

// Henry's law: the pressure is in proportion to what's dissolved. 7,500 nL balance air that has 6%.
pub spec fn of_carbon_dioxide_in_blood(held: Int) -> Int { on_line(held, (0, 0), (7500, 60_000)) }

spec fn on_line(x: Int, from: (Int, Int), to: (Int, Int)) -> Int {
  require from.0 < to.0

  from.1 + (x - from.0) * (to.1 - from.1) / (to.0 - from.0)
}

// Whatever the numbers above, "less" has to mean less.
pub proof fn blood_with_less_gas_has_less_pressure(less: Size, more: Size) {
  require less < more
  claim of_oxygen_in_blood(0) == 0 and of_carbon_dioxide_in_blood(0) == 0
  claim of_oxygen_in_blood(less) < of_oxygen_in_blood(more)
  claim of_carbon_dioxide_in_blood(less) < of_carbon_dioxide_in_blood(more)
}

// Each of the three is rounded down.
pub proof fn the_pressures_in_air_make_one_atmosphere(air: Mix) {
  require air != Mix {}
  claim 999_998
    <= in_air(air.oxygen, air) + in_air(air.carbon_dioxide, air) + in_air(air.nitrogen, air)
    <= 1_000_000
}
