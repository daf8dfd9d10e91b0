// The charges that apply together to one kind of thing.

import json
import ./charge { Base, Charge }

// Charges in the order in which they're levied. A copy is cheap, since it shares them.
pub type Schedule {
  pub readonly charges: Frozen<List<Charge>>,
  // Spells out every charge, so that schedules can be sorted.
  internal readonly sort_key: Frozen<Text>,
}
  // No two charges share a name.
  claim every at in 0..@charges.size {
    every earlier in 0..at { @charges[earlier].name != @charges[at].name }
  }
  // A charge is only levied on earlier ones.
  claim every at in 0..@charges.size { is_levied_within(@charges[at], @charges[..at]) }

pub Schedule is Equal

// Names the first charge that's wrong.
pub data ScheduleError { charge: Text, reason: ScheduleFault }

pub type ScheduleFault =
  | repeated_name
  | negative
  | empty_base
  | unknown_base(Text)
  | repeated_base(Text)

pub ScheduleError is Shown {
  fn text(self) -> Text {
    fault = match @reason {
      :repeated_name => "is defined twice"
      :negative => "is negative"
      :empty_base => "is levied on nothing"
      :unknown_base(name) => "is levied on \"{name}\", which isn't an earlier charge"
      :repeated_base(name) => "is levied on \"{name}\" twice"
    }

    "the charge \"{@charge}\" {fault}"
  }
}

// A charge can only be levied on those before it, which rules out a circle. The list may be empty.
pub fn Schedule.new(take charges: List<Charge>) -> Schedule fails ScheduleError {
  claim if succeeds { result.charges.value == old charges }

  for at, charge in charges {
    if fault_in(charge, charges[..at]) is some(reason) {
      fail ScheduleError { charge: charge.name, reason }
    }
  }

  Schedule { sort_key: Frozen.of(json.encode(charges)), charges: Frozen.of(charges) }
}

// A schedule is saved as its charges, and checked again when it's read.
pub Schedule is StandIn {
  fn stand_in(self) -> List<Charge> { copy @charges.value }

  rejection = "must be a valid schedule of charges"

  fn from_stand_in(take charges: List<Charge>) -> Schedule? {
    Schedule.new(charges) catch _ { none }
  }
}

internal fn Schedule.position(self, name: Str) -> Int? {
  @charges.find_where(charge => charge.name == name)
}

internal fn Schedule.has_percentage(self, name: Str) -> Bool {
  @charges.any(charge => charge.name == name and charge.rule is :percent(_))
}

// Lets one claim cover both a charge's total and its part at one rate, which is as
// `Charge.rate_units` gives it.
internal spec type Rates = all_rates | only(Int)

internal spec fn Schedule.has_rate(self, name: Str, rates: Rates) -> Bool {
  :only(units) = rates else return true
  @position(name) is some(at) and @charges[at].rate_units() == units
}

internal fn Schedule.levies_on(self, name: Str) -> Bool {
  @charges.any(charge => charge.rule is :percent(percentage) and percentage.on.names().has(name))
}

// Turns one charge into a flat one, so that pricing takes its figure as given.
internal fn Schedule.with_flat_at(self, at: Int) -> Schedule {
  var charges = copy @charges.value
  charges[at].rule = :flat(0)
  Schedule.new(charges) catch _ { panic("a flat charge can stand anywhere in a schedule") }
}

internal spec fn is_levied_within(charge: Charge, earlier: [Charge]) -> Bool {
  :percent(percentage) = charge.rule else return true
  every name in percentage.on.names() { earlier.any(other => other.name == name) }
}

fn fault_in(charge: Charge, earlier: [Charge]) -> ScheduleFault? {
  if earlier.any(other => other.name == charge.name) { return :repeated_name }
  if charge.is_negative() { return :negative }
  if charge.rule is :percent(percentage) { fault_in_base(percentage.on, earlier) } else { none }
}

fn fault_in_base(base: Base, earlier: [Charge]) -> ScheduleFault? {
  if base is :charges([]) { return :empty_base }

  names = base.names()
  for at, name in names {
    if not earlier.any(charge => charge.name == name) { return :unknown_base(name) }
    if names[..at].has(name) { return :repeated_base(name) }
  }

  none
}
