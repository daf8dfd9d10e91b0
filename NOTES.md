# Notes

## Open questions
None.

## Rules that must always hold
1. The net plus every charge is exactly the gross.
2. The figure that I fixed never moves to absorb rounding, even for cash.
3. Partial reversals that together cover an amount cancel its net, each charge and its gross to
   zero. No reversal gives back less than nothing, or more than is left, of any of them, and a
   refund gives exactly the figure that I asked for.
4. Adding amounts, or multiplying one by a whole number, never gains or loses a minor unit.
5. Each charge is what I defined: its rate, on its base, rounded my way. That holds when an amount
   is priced, in `rounded_once`, and after a discount unless it would break rule 6, which wins. Sums
   and whole multiples keep their lines' rounding, and shares and reversals go in proportion.
6. A discount takes off exactly its figure, and never makes anything cost more.
7. The rounding report accounts for the whole difference between the lines and the total.
8. What I get back in all for a number of items has the same gross whether I return them together or
   one by one.
9. An order's totals are exactly the sum of its lines, and the order as sold plus its credit notes
   is what's left, in every component and every row of the summary.
10. A voucher takes off exactly its figure, and raises no component of any line.
11. No line gives back more of any component than it was sold for, and once its items are all back,
    nothing remains.
12. A call that an order refuses changes nothing, and saving changes no later answer.
13. After rounding for cash, the gross is a multiple of the step, and less than one step from where
    it was.
14. Rounding for cash changes neither the net nor any charge but the one that I named.
15. Rounding for cash again to the same step changes nothing.
16. A discount never takes a sale's charge, under any of its schedules, from zero or more to below
    zero. A credit mirrors this.
17. Refunds of a bill that's rounded down for cash stay less than three units from their share of
    each component, and paying back all its gross cancels it. Such a bill is a sale whose only
    negative figures are cash differences, together smaller than its gross. A credit mirrors this.
18. A share or a reversal keeps the tax at each rate in proportion. In a share or a first reversal,
    each summary row's charge is less than a unit from its exact share. README.md has the limits for
    bases and for later reversals.

## Other rules that a user would notice
- An amount doesn't know its currency. The caller keeps currencies apart.
- A negative charge, such as a withholding, is refused.
- A charge that's levied on other charges takes their rounded figures.
- With a fixed gross, the charges are levied on the unrounded net, and the net absorbs their
  rounding. So with several percentages, a net's gross may not lead back to just that net.
- A fixed gross is refused if it's below a free thing's gross, or if its rounded charges overrun it.
- A negative figure is a credit, and mirrors the sale, flat charges included. So `:floor` rounds as
  `:down` does, and `:ceiling` as `:up`.
- An amount is refused if its components, taken without their signs, add up to more than an Int.
  `sum` may also refuse if its running total does.
- An amount remembers each schedule that was added to it, and `==` sees that. So compare figures
  with `a.minus(b).is_zero()`.
- A sum's charges are listed in a fixed order, whatever order its lines were added in.
- The sum of a fixed net and a fixed gross is refused until the caller chooses one.
- A discount doesn't reduce a flat charge. It comes off the fixed figure, and the percentage charges
  follow. So a fixed gross can't be discounted below its flat charges.
- A gross whose net is negative can't be discounted. That can follow an exchange, or `rounded_once`
  on a schedule with a gross of a few units, and then 100% off the sum is refused.
- A percentage off a fixed gross is a percentage of all of it, flat charges included.
- A line or a schedule that's made free has no net. It keeps only its flat charges and what's levied
  on them, rounded once, with none higher than it was. Off a net, a schedule that had no net to
  begin with keeps its own rounding.
- A discount on a sum is spread over its schedules, in proportion to how far each one's fixed figure
  would fall if it were made free. A schedule whose net or fixed figure comes to a credit gets none.
- If a schedule's share of a discount would leave less than its rounded charges, or break rule 16,
  it's made free, and the others share the rest. The discount is refused if it's too small for that,
  or if that would break rule 16 too, as it can where an exchange left a taxed flat charge negative.
- Rule 16 goes by schedule. A charge's total can still fall below zero where another schedule has a
  credit of that name.
- A discount of a unit or more off a net rounds afresh every schedule whose net is above 0, even one
  with no share, unless that would break rule 16. It also drops any charge that a share or an
  exchange left with nothing to be levied on. Off a gross, a schedule with no share stays as it was,
  and so does a line with no share of a voucher.
- A discount rounds once for each schedule, so discount the lines before adding them to keep their
  own rounding. Where that would raise a charge, the charge stays as it was, and the others are
  worked out as if it were flat.
- So the least that a gross can be discounted to is rounded once too. For ten bottles with a duty of
  267 and 20% VAT on it, that's 3204, and not ten times 320.
- Where a discount would raise the net of a fixed gross, the net stays as it was. The charges then
  share the discount, in proportion to how far each would have fallen, and the earlier wins a tie.
  With two charges of 9%, 1 off 849 + 77 + 77 gives 849 + 76 + 77, though a gross of 1002 is priced
  as 850 + 76 + 76. `rounded_once` then gives the charges at their rates.
- A partial reversal gives back part of a flat charge, in proportion.
- In `times_ratio` or a balance's first reversal, each charge is less than a minor unit from its
  exact share, whatever its own rounding is. Two equal charges may then differ by one.
- In such a share, a tie in the gross goes away from zero, and a tie in the net goes the same way.
  If the gross is 0, the first component that isn't 0 decides.
- A refund by money doesn't change the count of items, so later returns are worth less.
- To keep every component near its share of the original, a refund of the net that isn't a balance's
  first reversal may take the charges on about one more unit of net.
- A refund of 0 doesn't cover an amount that has anything left. So a free thing's charges are
  reversed by its items or its gross.
- A balance remembers its original and the gross that its items share, and `==` sees both. They're
  saved as `original` and `lot`, unless they're just what's left.
- A saved balance is refused if it has no items but isn't canceled, if what's left isn't part of its
  original, or if its gross isn't what its returns would have left.
- A free thing's gross counts toward a total by its unrounded net, which may not be quite 0. It
  counts as 0 only where the thing's own charges would otherwise change.
- Rounding a fixed gross on the total can make part of a sale negative, if the lines had next to no
  net. 300 fees of 2, with 20% VAT on each, become -100 net + 600 + 100 VAT, and a percentage of
  that net alone would be negative too.
- The odd unit of a charge that's rounded on the total goes by the schedules' sorted order. That
  shows only if some of them levy another charge on it, and then renaming a charge can move that
  one.
- A cash difference first cancels what it can of the flat charges of its name that nothing is levied
  on. The rest goes under a schedule of its own. So 1 off a taxed duty of 267 shows as 266, but the
  tax stays on 267, and an order refuses the line for its -1.
- A name is refused for a cash difference if any of the amount's schedules has it as a percentage,
  even one that comes to 0.
- A negative cash difference stays through a discount, so 100% off the net can leave a gross below
  zero. Once the differences are as large as the gross, the bill is reversed as an exchange is.
- A saved balance that had drifted catches up as fast as its later reversals allow. If it has some
  net left but no gross, the next return cancels it.
- A voucher goes by its lines as they stand, so a percentage is of what earlier vouchers left. It
  doesn't reach a line that's added later, and an empty list of labels names no lines.
- Lines share a voucher as schedules share a discount, and a refund on the whole order by the gross
  that each has left. Shares are rounded down, the odd units go to the largest remainders, and the
  earlier line wins a tie.
- Lines that would refuse their shares of a voucher are made free in the order's sequence, each if
  enough of the voucher is left for that. It's refused if a line then still refuses its share.
- A return of 0 items or a refund of 0 isn't listed, and doesn't stop new lines and vouchers.
- A credit note's money is negative, and its counts of items aren't.
- Any text is a label, even an empty one. Labels and a summary's names are compared byte by byte, so
  "VAT" comes before "duty".
- A saved order is refused if its totals aren't the sums of its lines, or if a line couldn't have
  been added, has a balance that's refused, or was sold for more of any component than it was added
  for, or with other flat charges. Vouchers aren't saved, so their rounding isn't checked again.
- A saved credit note is refused if its total isn't the sum of its lines, if it mixes returns with
  refunds, or if a line is repeated, gives nothing back or takes anything. It doesn't know its
  order.
