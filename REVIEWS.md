# Reviews

## 2027-01-08, at 5876bb3
I read the code and tried it through callers that aren't committed:
- 150,000 generated runs of sums, shares, discounts, cash rounding, reversals, vouchers and credit
  notes. Amounts and balances were compared with their credits, and everything was saved and read
  back along the way.
- Odd names and labels, the smallest and largest rates, and README.md's three samples.
- An order of 200,000 lines (3 s to build, discount, refund, save and read), and a sum of 10,000
  schedules.
- The gaps that README.md and NOTES.md name, which are under "For the owner to decide".

Nothing panicked, failed to add up or failed to read back. The three bugs all need unusual input.
The first of the owner's questions is likelier to cost a buyer money.

### Bugs, worst first
**1. A line that can't be made free blocks a voucher or a discount on the whole order.**
```stet
bag = Schedule.new([
  Charge.flat("Duty", 10),
  Charge.percent("Cess", 4, on: :charges(["Duty"])),
  Charge.percent("GST", 5, rounding: :up),
  Charge.percent("PST", 7, rounding: :up),
])

bags = Amount.from_gross(15, bag).times(2)  // 6 net + 20 Duty + 0 Cess + 2 GST + 2 PST = 30
tv = Amount.from_gross(100000, Schedule.new([Charge.percent("VAT", 20)]))
var order = Order.new(:gross)
order.add_line("tv", tv)
order.add_line("bags", bags, items: 2)
order.apply_voucher(95000)
```
- Right: it succeeds, with the bags made free and the rest off the TV. The ticket for orders refuses
  a voucher only if it's too small to make such a line free, negative, or more than its lines can
  take. NOTES.md says the same of a sum, apart from rule 16, and nothing here need go below zero.
- Seen: every voucher from 94453 to 100009 is refused, and so is each of those discounts on
  `tv.plus(bags)`. 100009 gets `line "bags": the gross is too small to cover its charges`, while
  100010 gets `only between 0 and 100009 can be taken off`.
- The bags alone can be discounted to 22, but not to 21, the least that NOTES.md gives them, or to
  20, the price of two free bags. It's the same if they cost 999 each.

**2. A voucher that leaves a unit or two of a large order takes minutes.** With the gross fixed, line
`i` is a gross of `1000 + i * 7919 % 9000`, with 5% GST and 7% PST, both rounded up. The voucher is
the order's gross less 1.
- Right: it's refused in about the time of any other voucher. One that leaves 0, or 1000 or more,
  takes 0.05 s on 10,000 lines and under 0.2 s on 20,000.
- Seen: it's refused after 5.7 s on 10,000 lines, 29 s on 20,000 and 176 s on 50,000. One that
  leaves 2 succeeds, after 12 s on 20,000.

**3. Half of an even exchange doesn't mirror its credit in the summary.** Take a net of 101 with 0%
VAT, minus a net of 101 with no charges.
- Right: `times_ratio(1, 2)` of it and of its negation are opposites, as README.md says of a
  credit's shares and reversals, "ties included".
- Seen: their summaries are `VAT 0%: 0 on 50` and `VAT 0%: 0 on -51`. Returning 1 of 2 items gives
  -50 and 51. Only a base is off here, and no money.

### For the owner to decide
README.md or NOTES.md names each of these, so none is counted as a bug.
1. **Should a bill that's rounded down for cash be kept from drifting?** Its negative difference
   puts it among the amounts whose components differ in sign, which the ticket on drifting left out
   before there was any cash rounding. So that ticket's fault is back, on ordinary bills.
   - 2001 net + 400 VAT, to a step of 5, is 2400. 200 refunds of 2 net pay 400 and no VAT. One
     refund of 400 net pays 480, and so do the 200 if the bill isn't rounded. The buyer is 80 short
     unless the rest is refunded too.
   - On the cash ticket's 2160, 60 refunds of 5 net give no VAT, where 24 is due. As 365 items, 30
     single returns give 22 VAT, where 13 is due.
2. **Should paying back all of such a bill's gross cancel it?** 120 net + 10 VAT, to a step of 100,
   is 100. Refunds of 117, 1 and 1 net pay back all 100, and leave 1 net + -1 Rounding. SPEC.md says
   that reversals that cover an amount cancel each component.
3. **May a discount leave the seller paying?** 1988 net with 8.1% VAT, to a step of 100, is 2100.
   100% off the net leaves a gross of -49. With the gross fixed, it leaves 45 net + 4 VAT + -49
   Rounding, so tax is owed on a gift.
4. **May cash rounding move a fixed gross?** This is NOTES.md's open question. A shelf price of 2161
   is refused at a step of 5, though the ticket doesn't list that refusal.
5. **Should rule 16 hold for a charge's total too?** 1000 net at 5% VAT, less a credit of 200 net at
   20%, has 10 VAT. A discount of 400 takes that to -10, and 100% off leaves a gross of -30. Each
   rate's own figure is right.
6. **May `rounded_once` make a sale's net negative?** 300 fees of 2, with 20% VAT on each and the
   gross fixed, become -100 net + 600 Fee + 100 VAT.
