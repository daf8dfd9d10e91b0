# Notes

## Open questions
None.

## Rules that must always hold
1. The net plus every charge is exactly the gross.
2. The figure that I fixed never moves to absorb rounding, even for cash.
3. No minor unit is gained or lost. Sums and whole multiples are exact, and the rounding report
   accounts for the whole difference between the lines and the total.
4. Each charge is what I defined: its rate, on its base, rounded my way. That holds when an amount
   is priced, in `rounded_once`, and after a discount unless it would break rule 5, which wins. Sums
   and whole multiples keep their lines' rounding, and shares and reversals follow rule 7.
5. A discount or a voucher takes off exactly its figure, and raises no component of any amount or
   line. Under each of a sale's schedules, it takes no charge from zero or more to below zero. A
   credit mirrors this.
6. A refund gives exactly the figure that I asked for. No reversal of an amount or a line gives back
   less than nothing, or more than is left, of the net, any charge or the gross. Reversals that
   together cover it cancel all of those, whether they return all its items or pay back all the
   gross of a bill, even one that's rounded down for cash.
7. Shares and reversals keep each component, and the tax at each rate, in proportion, within the
   limits in README.md's "How near a share stays". Items give back the same gross together as one by
   one.
8. Rounding for cash takes the gross to a multiple of the step that's less than one step away, and
   changes neither the net nor any charge but the one that I named. Doing it again changes nothing.
9. An order's totals are exactly the sum of its lines, and the order as sold plus its credit notes
   is what's left, in every component and every row of the summary.
10. A call that an order refuses changes nothing, and saving changes no later answer.

## Other rules that a user would notice

### Pricing and adding
- A negative charge, such as a withholding, is refused. A negative figure is a credit, and mirrors
  the sale, flat charges included, so `:floor` rounds as `:down` does, and `:ceiling` as `:up`.
- A charge that's levied on others takes their rounded figures. With a fixed gross it takes the
  unrounded net, and the net absorbs the rounding, so a net's gross may not lead back to that net.
- A fixed gross is refused if it's below a free thing's gross, or if its rounded charges overrun it.
- An amount is refused if its components, taken without their signs, add up to more than an Int.
  `sum` may also refuse if its running total does.
- An amount remembers each schedule that was added to it, and lists its charges in a fixed order.
  `==` sees the schedules, so compare figures with `a.minus(b).is_zero()`.
- Any text is a label, even an empty one. Labels and a summary's names are compared byte by byte, so
  "VAT" comes before "duty".

### Rounding on the total
- A free thing's gross counts toward a total by its unrounded net, which may not be quite 0. It
  counts as 0 only where the thing's own charges would otherwise change.
- Lines of a fixed gross with next to no net can turn negative: 300 fees of 2, with 20% VAT on each,
  become -100 net + 600 + 100 VAT. A percentage of that net alone would be negative too.
- A charge's odd unit goes by the schedules' sorted order. That shows only if some of them levy
  another charge on it, and then renaming a charge can move that one.

### Discounts and vouchers
- The most that can come off is what makes a line or a schedule free. It then has no net, and keeps
  its flat charges and what's levied on them, rounded once, with none higher than it was. In a
  sale, nothing can come off a schedule whose net or fixed figure is negative, so 100% off such a
  sum may be refused.
- A percentage off a fixed gross is of all of it, flat charges included. A voucher goes by the lines
  that there are, as earlier vouchers left them, and an empty list of labels names none.
- Schedules share a discount, and lines a voucher, in proportion to the most that can come off each.
  Shares are rounded down, the odd units go to the largest remainders, and the earlier wins a tie.
- One whose share would leave less than its rounded charges, or break rule 5, is made free, and the
  others share the rest. They're taken in sequence, each if enough is left for that. The call is
  refused if one then still refuses its share, or if making it free would break rule 5 too.
- Each schedule with a share is rounded afresh, once, so discount lines before adding them to keep
  their own rounding. A charge that would rise stays, and the others take it as flat. If the net of
  a fixed gross would rise, it stays, and the charges share the discount by how far each would have
  fallen. The earlier wins a tie, so with two charges of 9%, 1 off 849 + 77 + 77 is 849 + 76 + 77.
- A line with no share stays as it was, and so does a schedule with no share off a gross. A unit or
  more off a net rounds afresh every schedule whose net is above 0, unless that would break rule 5.
  One with no net keeps its own rounding, but drops any charge that has nothing to be levied on.

### Shares and reversals
- A share takes part of a flat charge too, and ignores each charge's own way of rounding, so two
  equal charges may differ by one. In `times_ratio` or a first reversal, a tie in the gross goes
  away from zero, and one in the net goes the same way. If the gross is 0, the first component that
  isn't 0 decides.
- A later refund of the net may take the charges on about one more unit of net, to keep rule 7.
- Lines share a refund on the whole order by the gross that each has left, rounded as a voucher is.
- A refund of 0 covers nothing, so a free thing's charges are reversed by its items or its gross. An
  order doesn't list such a refund, or a return of 0 items, and still takes lines and vouchers.
- A credit note's money is negative, and its counts of items aren't.

### Cash
- A cash difference first cancels what it can of the flat charges of its name that nothing is levied
  on. The rest goes under a schedule of its own. So 1 off a taxed duty of 267 shows as 266, but the
  tax stays on 267, and an order refuses the line for its -1.
- That schedule has one flat charge of 0, and any schedule like it counts as one for cash. Its net
  is rounded first in a share, so it can move a base by a unit.
- A name is refused for a cash difference if any of the amount's schedules has it as a percentage,
  even one that comes to 0.

### Saved text
- A balance remembers its original and the gross that its items share, and `==` sees both. They're
  saved as `original` and `lot`, unless they're just what's left.
- A saved balance that had drifted catches up as fast as its later reversals allow. If it has some
  net left but no gross, the next return cancels it.
- A saved balance is refused if it has no items but isn't canceled, if what's left isn't part of its
  original, or if its gross isn't what its returns would have left.
- A saved order is refused if its totals aren't the sums of its lines, or if a line couldn't have
  been added, has a balance that's refused, or was sold for more of any component than it was added
  for, or with other flat charges. Vouchers aren't saved, so their rounding isn't checked again.
- A saved credit note is refused if its total isn't the sum of its lines, if it mixes returns with
  refunds, or if a line is repeated, gives nothing back or takes anything. It doesn't know its
  order.
