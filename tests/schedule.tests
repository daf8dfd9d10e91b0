import netgross { Charge, Schedule, ScheduleError }

test "a schedule keeps its charges in order" {
  charges: List<Charge> = [
    Charge.flat("Duty", 267),
    Charge.percent("VAT", 20, on: :net_and(["Duty"])),
    Charge.percent("Surcharge", 4, on: :charges(["VAT"])),
  ]

  expect Schedule.new(charges).charges.value == charges
  expect Schedule.new([]).charges.is_empty()
}

test "two charges can't share a name" {
  expect Schedule.new([Charge.flat("Fee", 1), Charge.percent("Fee", 2)]) fails ScheduleError {
    charge: "Fee",
    reason: :repeated_name,
  }
}

test "a charge can be zero, but not negative" {
  _ = Schedule.new([Charge.flat("Fee", 0), Charge.percent("VAT", 0)])
  charge = each(Charge.flat("Fee", -1), Charge.percent("Fee", -0.000001))
  expect Schedule.new([charge]) fails ScheduleError { charge: "Fee", reason: :negative }
}

test "a charge can't be levied on itself, a later one or one that's missing" {
  name = each("VAT", "Duty", "duty")
  expect Schedule.new([
    Charge.percent("VAT", 20, on: :net_and([name])),
    Charge.flat("Duty", 1),
  ]) fails ScheduleError { charge: "VAT", reason: :unknown_base(_) }
}

test "a base can't be empty, or count a charge twice" {
  duty = Charge.flat("Duty", 1)
  expect Schedule.new([duty, Charge.percent("VAT", 20, on: :charges([]))]) fails ScheduleError {
    charge: "VAT",
    reason: :empty_base,
  }

  expect Schedule.new([
    duty,
    Charge.percent("VAT", 20, on: :charges(["Duty", "Duty"])),
  ]) fails ScheduleError { charge: "VAT", reason: :repeated_base("Duty") }
}

test "a base can't count a charge twice with another in between" {
  expect Schedule.new([
    Charge.flat("Duty", 1),
    Charge.flat("Fee", 1),
    Charge.percent("VAT", 20, on: :net_and(["Duty", "Fee", "Duty"])),
  ]) fails ScheduleError { charge: "VAT", reason: :repeated_base("Duty") }
}

test "an error says which charge is wrong, and why" {
  error = ScheduleError { charge: "VAT", reason: :unknown_base("Duty") }
  expect "{error}" == `the charge "VAT" is levied on "Duty", which isn't an earlier charge`
}
