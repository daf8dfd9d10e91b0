// Multiplies an amount's components by a ratio, so that they still add up.

part proofs/scaling

import ./cells {
  Cell, add_shares, all_rates_make_the_total, are_in_order, cells_of, emptied, shares_named,
  units_named,
}
import ./problem { Problem }
import ./ratio { Ratio }
import ./schedule { Rates }
import ./subtotal { Subtotal }

// Rounds running totals and not the components themselves, so rounding errors don't build up. The
// total runs through all the nets and then all the charges. It therefore stops at both the net and
// the gross, and each of those is rounded just once. It takes the charges of one name together, so
// their sum is less than a minor unit from its exact share, however many schedules have it.
// The same goes for a charge at one rate, and for any component under the schedules of one kind.
internal fn scaled(subtotals: [Subtotal], ratio: Ratio) -> List<Subtotal> fails Problem {
  claim if succeeds {
    result.sum(each => each.net) == ratio.rounded(subtotals.sum(each => each.net))
      and result.sum(each => each.gross) == ratio.rounded(subtotals.sum(each => each.gross))
  }

  claim if succeeds {
    every name: Text {
      ratio.is_near(result.sum(each => each.charge(name)), subtotals.sum(each => each.charge(name)))
    }
  }

  claim if succeeds {
    every name: Text, rate: Int {
      ratio.is_near(
        result.sum(each => each.charge_at(name, :only(rate))),
        subtotals.sum(each => each.charge_at(name, :only(rate))),
      )
    }
  }

  (nets, charges) = cells_of(subtotals)
  net = subtotals.sum(each => each.net)
  shares = ratio.shares(charges.map(cell => cell.units), net)
  var products = emptied(subtotals)
  add_shares(edit products, nets, ratio.shares(nets.map(cell => cell.units), 0))
  prove products.sum(each => each.net) == ratio.rounded(net)
  prove every name: Text, rates: Rates { products.sum(each => each.charge_at(name, rates)) == 0 }
  add_shares(edit products, charges, shares)
  prove every name: Text, rates: Rates {
    ratio.is_near(
      products.sum(each => each.charge_at(name, rates)),
      subtotals.sum(each => each.charge_at(name, rates)),
    )
  } by {
    name_is_rounded_once(ratio, charges, shares, net, name, rates)
  }

  proof all_rates_make_the_total(products)
  proof all_rates_make_the_total(subtotals)
  products
}
