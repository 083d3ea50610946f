import ./rules/airway { Stretch }
import ./rules/gas { Amount }
import ./rules/samples { fork }

expect in_milliliters(1_234_000_056) == ("1,234", ".000056")
expect in_milliliters(-200_000) == ("−0", ".200000")

test "a count reads back from its digits" (count: Amount) {
  nanoliters = count * each(1, -1)
  (whole, decimals) = in_milliliters(nanoliters)
  expect decimals.size == 7
  expect (whole + decimals).replace(",", "").replace(".", "").replace("−", "-").to_int()
    == nanoliters
}

type SampleCell = Int where 1 <= it <= 9

type Event =
  | breathe(Stretch)
  | circulate(need: u16)
  | pinch(cell: SampleCell, is_shut: Bool)
  | clear

test "nothing that can happen changes the totals" (events: List<Event>) {
  var person = Person(fork())
  totals = lines(person).last()
  for event in events {
    match event {
      :breathe(stretch) => person.breathe(stretch)
      :circulate(need) => person.circulate(need)
      :pinch(cell, is_shut) => person.set_pinched(cell, is_shut)
      :clear => person.clear_air()
    }

    expect lines(person).last() == totals
  }
}
