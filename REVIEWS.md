# Reviews

## 2027-01-08, at 5876bb3
I read the code and tried it through callers that aren't committed:
- 150,000 generated runs of sums, shares, discounts, cash rounding, reversals, vouchers and credit
  notes. Amounts and balances were compared with their credits, and everything was saved and read
  back along the way.
- Odd names and labels, the smallest and largest rates, and README.md's three samples.
- An order of 200,000 lines (3 s to build, discount, refund, save and read), and a sum of 10,000
  schedules.
- The gaps that README.md and NOTES.md name, which are under "For the owner to decide".

Nothing panicked, failed to add up or failed to read back. The three bugs all need unusual input.
The first of the owner's questions is likelier to cost a buyer money.

### Bugs, worst first
**1. A line that can't be made free blocks a voucher or a discount on the whole order.**
```stet
bag = Schedule.new([
  Charge.flat("Duty", 10),
  Charge.percent("Cess", 4, on: :charges(["Duty"])),
  Charge.percent("GST", 5, rounding: :up),
  Charge.percent("PST", 7, rounding: :up),
])

bags = Amount.from_gross(15, bag).times(2)  // 6 net + 20 Duty + 0 Cess + 2 GST + 2 PST = 30
tv = Amount.from_gross(100000, Schedule.new([Charge.percent("VAT", 20)]))
var order = Order.new(:gross)
order.add_line("tv", tv)
order.add_line("bags", bags, items: 2)
order.apply_voucher(95000)
```
- Right: it succeeds, with the bags made free and the rest off the TV. The ticket for orders refuses
  a voucher only if it's too small to make such a line free, negative, or more than its lines can
  take. NOTES.md says the same of a sum, apart from rule 16, and nothing here need go below zero.
- Seen: every voucher from 94453 to 100009 is refused, and so is each of those discounts on
  `tv.plus(bags)`. 100009 gets `line "bags": the gross is too small to cover its charges`, while
  100010 gets `only between 0 and 100009 can be taken off`.
- The bags alone can be discounted to 22, but not to 21, the least that NOTES.md gives them, or to
  20, the price of two free bags. It's the same if they cost 999 each.

**2. A voucher that leaves a unit or two of a large order takes minutes.** With the gross fixed, line
`i` is a gross of `1000 + i * 7919 % 9000`, with 5% GST and 7% PST, both rounded up. The voucher is
the order's gross less 1.
- Right: it's refused in about the time of any other voucher. One that leaves 0, or 1000 or more,
  takes 0.05 s on 10,000 lines and under 0.2 s on 20,000.
- Seen: it's refused after 5.7 s on 10,000 lines, 29 s on 20,000 and 176 s on 50,000. One that
  leaves 2 succeeds, after 12 s on 20,000.

**3. Half of an even exchange doesn't mirror its credit in the summary.** Take a net of 101 with 0%
VAT, minus a net of 101 with no charges.
- Right: `times_ratio(1, 2)` of it and of its negation are opposites, as README.md says of a
  credit's shares and reversals, "ties included".
- Seen: their summaries are `VAT 0%: 0 on 50` and `VAT 0%: 0 on -51`. Returning 1 of 2 items gives
  -50 and 51. Only a base is off here, and no money.

### For the owner to decide
README.md or NOTES.md names each of these, so none is counted as a bug.
1. **Should a bill that's rounded down for cash be kept from drifting?** Its negative difference
   puts it among the amounts whose components differ in sign, which the ticket on drifting left out
   before there was any cash rounding. So that ticket's fault is back, on ordinary bills.
   - 2001 net + 400 VAT, to a step of 5, is 2400. 200 refunds of 2 net pay 400 and no VAT. One
     refund of 400 net pays 480, and so do the 200 if the bill isn't rounded. The buyer is 80 short
     unless the rest is refunded too.
   - On the cash ticket's 2160, 60 refunds of 5 net give no VAT, where 24 is due. As 365 items, 30
     single returns give 22 VAT, where 13 is due.
2. **Should paying back all of such a bill's gross cancel it?** 120 net + 10 VAT, to a step of 100,
   is 100. Refunds of 117, 1 and 1 net pay back all 100, and leave 1 net + -1 Rounding. SPEC.md says
   that reversals that cover an amount cancel each component.
3. **May a discount leave the seller paying?** 1988 net with 8.1% VAT, to a step of 100, is 2100.
   100% off the net leaves a gross of -49. With the gross fixed, it leaves 45 net + 4 VAT + -49
   Rounding, so tax is owed on a gift.
4. **May cash rounding move a fixed gross?** This is NOTES.md's open question. A shelf price of 2161
   is refused at a step of 5, though the ticket doesn't list that refusal.
5. **Should rule 16 hold for a charge's total too?** 1000 net at 5% VAT, less a credit of 200 net at
   20%, has 10 VAT. A discount of 400 takes that to -10, and 100% off leaves a gross of -30. Each
   rate's own figure is right.
6. **May `rounded_once` make a sale's net negative?** 300 fees of 2, with 20% VAT on each and the
   gross fixed, become -100 net + 600 Fee + 100 VAT.

## 2027-01-08, second review, at 923020e
I looked where the first review didn't, through callers that aren't committed:
- The size of each figure, and not just whether they add up. Prices, `rounded_once`, discounts and
  vouchers on 40,000 baskets under 14 everyday schedules were compared with exact fractions, worked
  out in another language. Each difference that I looked into follows from a rule in NOTES.md.
- The summary's rows in shares and reversals, and the same call with one argument changed.
- 100,000 orders with figures and counts up to the 64-bit limit, each saved and returned in full.
- 82,000 saved balances that were edited out of proportion, and rates as other JSON writers spell
  them.
- Time: 4,000 different rates in one sum, a chain of 100 charges, and a voucher on each of 50,000
  lines. No step took half a second.
- NOTES.md's refund of the net that may take "about one more unit" of charges. Even with a flat
  charge of 24000 on a net of 5, no run of such refunds paid 2 units more than its share.

Nothing panicked, failed to add up or failed to read back. I found one bug, and didn't retry the
first review's three, since the code hasn't changed.

### Bug
**A share or a refund of a sum with many schedules moves tax from one rate to another.** Lines have
different schedules as soon as each has a flat charge of its own.
```stet
lines = List.filled_by(200, i => Amount.from_net(100, Schedule.new([
  Charge.flat("Shipping", 100 + i),
  Charge.percent("VAT", if i % 2 == 0 { 5 } else { 20 }),
])))

total = Amount.sum(:net, lines)  // VAT 5%: 500 on 10000; VAT 20%: 2000 on 10000
var balance = Balance.new(total)
rows = balance.reverse(:net, 600).summary()
```
- Right: `VAT 5%: -15 on -300` and `VAT 20%: -60 on -300`. That's 3% of each row, with nothing to
  round. NOTES.md's rule 5 says that shares and reversals go in proportion, and the summary is what
  an invoice prints for each rate.
- Seen: `VAT 5%: 0 on -300` and `VAT 20%: -75 on -300`, which is 0% and 25%. It's the same for
  `times_ratio(3, 100)`, apart from the sign, and in all for three refunds of 200.
- The bases move too. `times_ratio(1, 8)` has bases of 1300 and 1200, where each is 1250.
- It grows with the count of schedules. 3% of 50 such lines has 0 and 19 VAT, where 4 and 15 are
  due. 3% of 1,000 has 6 and 369, where 75 and 300 are due.
- It doesn't need equal prices. Give line `i` of 2,000 a net of `100 + i * 7919 % 900` and a
  flat charge of `i`. As 365 items, three single returns give back 111 VAT at 5%, on a base of
  4513, where 226 is due.
- The total VAT, the net and the gross are right, so the buyer is paid correctly. README.md says
  that the split between rates is only tested, but not that it can be this far out.

### For the owner to decide
1. **Should a small refund on a large order give back its tax?** Take 50 lines, each a gross of 1200
   with 20% VAT. `order.refund(100)` gives 100 net and no VAT, since each line rounds its own share
   of 2. A balance on the order's total gives 83 net + 17 VAT. The ticket for orders asks for a
   refund on each line, and the VAT does come back if the rest is returned.
2. **May a larger discount leave a larger bill?** With the net fixed, add 9000 at 0% VAT, 9000 at
   5%, and 1,000 items of 3 at 20%, which come to 22450. A discount of 3 leaves 22047, one of 4
   leaves 22446, and one of 5 leaves 22045. At 4, the cheap items get no share and keep their own
   rounding, `VAT 20%: 1000 on 3000`. That may be wanted, but NOTES.md's rule 5, on charges after a
   discount, makes no exception for it.
