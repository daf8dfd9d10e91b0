// Why the net and the charges add up to the gross, for proofs that have no call of `charges` to
// use.

part of amount

internal spec fn charge_names(amount: Amount) -> List<Text> {
  opaque

  claim result.all_distinct(name => name)
  claim every name in result { name.size <= Size.max_items() }
  claim every subtotal in amount.subtotals { has_names_of(result, subtotal) }

  var names = List<Text>()
  for done, subtotal in amount.subtotals {
    invariant names.all_distinct(name => name)
    invariant every name in names { name.size <= Size.max_items() }
    invariant every each in amount.subtotals[..done] { has_names_of(names, each) }

    names = with_names_of(names, subtotal.schedule.charges.value)
  }

  names
}

spec fn has_names_of(names: [Text], subtotal: Subtotal) -> Bool {
  every charge in subtotal.schedule.charges.value { names.has(charge.name) }
}

spec fn with_names_of(names: [Text], charges: [Charge]) -> List<Text> {
  claim if names.all_distinct(name => name) { result.all_distinct(name => name) }
  claim every name in names { result.has(name) }
  claim every name in result { names.has(name) or name.size <= Size.max_items() }
  claim every charge in charges { result.has(charge.name) }

  last = charges.last() else return names
  earlier = with_names_of(names, charges[..charges.size - 1])
  if earlier.has(last.name) { earlier } else { earlier + [last.name] }
}

internal proof fn named_charges_add_up(names: [Text], amount: Amount) {
  require names == charge_names(amount)
  claim amount.net + names.sum(name => amount.charged(name)) == amount.gross
  claim every name: Text { names.has(name) or amount.charged(name) == 0 }

  prove every each in amount.subtotals {
    each.gross - each.net == names.sum(name => each.charge(name))
  } by {
    first_charges_add_up(names, each, each.charges.size)
  }

  sum_by_rows_or_columns(
    names,
    amount.subtotals,
    (name, each) => each.charge(name),
    name => amount.charged(name),
    each => each.gross - each.net,
  )
}

proof fn first_charges_add_up(names: [Text], subtotal: Subtotal, count: Int) {
  require names.all_distinct(name => name), has_names_of(names, subtotal)
  require 0 <= count <= subtotal.charges.size
  claim names.sum(name => subtotal.charge_among(count, name)) == subtotal.charges[..count].sum()

  if count > 0 and names.find(subtotal.schedule.charges[count - 1].name) is some(at) {
    first_charges_add_up(names, subtotal, count - 1)
  }
}
