// The table of where each gas is, to the last nanoliter.
import fields
import ./rules/airway { room }
import ./rules/gas { Mix, milliliter, total }
import ./rules/person { Person }

pub data Line { place: Text, oxygen: Int, carbon_dioxide: Int }
pub Line is fields.Fields

spec fn Line.counts(self, place: Str, held: [Mix]) -> Bool {
  @place == place
    and @oxygen == total(held, :oxygen)
    and @carbon_dioxide == total(held, :carbon_dioxide)
}

// Burned oxygen is added back, and the carbon dioxide that it made is taken off, so that the totals
// stay what they were at the start. They're added up from the lines above them, as a pupil would.
pub fn lines(person: Person) -> List<Line> {
  claim never panics
  claim result.size == 6
  claim result[0].counts("Room", [person.airway.air[room]])
  claim result[1].counts("Airway", person.airway.air[room + 1..])
  claim result[2].counts("Blood", person.blood.capillaries + person.blood.vessels)
  claim result[3].counts("Body", [person.tissue])
  claim result[4] == Line { place: "Burned", oxygen: person.burned, carbon_dioxide: -person.burned }
  claim result[5].counts("Total", [person.at_start])

  tally = person.tally()
  parts: List<Line> = [
    line("Room", tally.room),
    line("Airway", tally.airway),
    line("Blood", tally.blood),
    line("Body", tally.body),
    Line { place: "Burned", oxygen: person.burned, carbon_dioxide: -person.burned },
  ]

  oxygen = parts.sum(part => part.oxygen)
  parts + [Line { place: "Total", oxygen, carbon_dioxide: parts.sum(part => part.carbon_dioxide) }]
}

fn line(place: Str, mix: Mix) -> Line {
  Line { place, oxygen: mix.oxygen, carbon_dioxide: mix.carbon_dioxide }
}

// The whole milliliters, and the six decimals that follow them.
pub fn in_milliliters(nanoliters: Int) -> (Text, Text) {
  sign = if nanoliters < 0 { "−" } else { "" }
  (whole, rest) = (nanoliters.abs() / milliliter, nanoliters.abs() % milliliter)
  ("{sign}{whole.with_commas()}", ".{rest.zero_pad(6)}")
}
