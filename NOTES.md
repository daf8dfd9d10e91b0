# Notes

## Open questions
SPEC.md leaves these open. Each says what the package does today.

- **Which gives way when rules 5 and 6 disagree?** Rule 6 holds. A gross of 1003 with two charges of
  9% is 849 + 77 + 77, and one of 1002 is 850 + 76 + 76. But 1 off 1003 gives 849 + 76 + 77, since a
  buyer who reclaims the charges pays the net. `rounded_once` then gives the charges at their rates.
- **Does a discount reduce a flat charge?** No. It comes off the fixed figure, and the percentage
  charges follow. So a fixed gross can't be discounted below its flat charges.
- **Does a partial reversal give back part of a flat charge?** Yes, in proportion, since reversals
  that cover an amount have to cancel every component.
- **Can a charge be negative, as a withholding is?** No. It's refused.
- **What's fixed in the sum of a fixed net and a fixed gross?** The sum is refused until the caller
  chooses one.
- **Does an amount know its currency?** No. The caller keeps currencies apart.

## Rules that must always hold
1. The net plus every charge is exactly the gross.
2. The figure that I fixed never moves to absorb rounding.
3. Partial reversals that together cover an amount cancel its net, each charge and its gross to
   zero, and I can never reverse more than is left.
4. Adding amounts, or multiplying one by a whole number, never gains or loses a minor unit.
5. Each charge is what I defined: its rate, on its base, rounded my way.
6. A discount never makes anything cost more.
7. The rounding report accounts for the whole difference between the lines and the total.

## Other rules that a user would notice
- A charge that's levied on other charges takes their rounded figures.
- With a fixed gross, the charges are levied on the unrounded net, and the net absorbs their
  rounding. So with several percentages, a net's gross may not lead back to just that net.
- A fixed gross is refused if it's below a free thing's gross, or if its rounded charges overrun it.
- A negative figure is a credit, and mirrors the sale, flat charges included. So `:floor` rounds as
  `:down` does, and `:ceiling` as `:up`.
- An amount is refused if its components, taken without their signs, add up to more than an Int.
- A sum's charges are listed in a fixed order, whatever order its lines were added in.
- A percentage off a fixed gross is a percentage of all of it, flat charges included.
- A discount on a sum is spread over its schedules, in proportion to how far each one's fixed figure
  is above a free thing's. A schedule whose net or fixed figure comes to a credit gets none.
- A discount rounds once for each schedule, so discount the lines before adding them to keep their
  own rounding. Where that would raise a charge, the charge stays as it was.
- Where a discount would raise the net of a fixed gross, the net stays as it was. The charges then
  share the discount, in proportion to how far each would have fallen, and the earlier wins a tie.
- In a reversal or `times_ratio`, each charge is less than a minor unit from its exact share,
  whatever its own rounding is. Two equal charges may then differ by one.
- In such a share, a tie in the gross goes away from zero, and a tie in the net goes the same way.
- A refund by money doesn't change the count of items, so later returns are worth less.
- Reversing all that's left of a figure reverses everything, even when that figure is 0.
- Rounding a fixed gross on the total can make the net negative, if the lines had next to no net and
  each rounded a charge down.
