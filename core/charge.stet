// One charge, as the user defines it.

import json { Json }

// A rate in percent, so that 7.25 means 7.25%.
pub type Percent = Decimal(6)

// What a percentage is levied on. The names are those of earlier charges in the same schedule.
pub type Base = net | net_and(List<Text>) | charges(List<Text>)

pub data Percentage { rate: Percent, on: Base, rounding: Round }

// A flat charge is in minor units.
pub type Rule = flat(Int) | percent(Percentage)

pub data Charge is Json { name: Text, rule: Rule }

// A charge of so many minor units on each thing that's priced, such as a deposit or a duty.
pub fn Charge.flat(name: Str, units: Int) -> Charge {
  claim result.name == name and result.rule == :flat(units)

  Charge { name, rule: :flat(units) }
}

// A charge of `rate` percent, rounded to a whole minor unit.
pub fn Charge.percent(
  name: Str,
  rate: Percent,
  take on: Base = :net,
  rounding: Round = :half_up,
) -> Charge {
  claim result.name == name and result.rule == :percent(Percentage { rate, on: old on, rounding })

  Charge { name, rule: :percent(Percentage { rate, on, rounding }) }
}

// Stands for the rate of a net or a flat charge, which have none. It sorts before every real rate.
internal const no_rate = -1

// Its rate in the units of a Percent, or `no_rate` if it's flat.
internal fn Charge.rate_units(self) -> Int {
  if @rule is :percent(percentage) { percentage.rate.units } else { no_rate }
}

internal fn Charge.is_negative(self) -> Bool {
  match @rule {
    :flat(units) => units < 0
    :percent(percentage) => percentage.rate < 0
  }
}

internal fn Base.names(self) -> [Text] {
  match self {
    :net => []
    :net_and(names) | :charges(names) => names
  }
}
