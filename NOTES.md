# Notes

## Open questions
SPEC.md leaves these open. Each says what the package does today.

- **Does a discount reduce a flat charge?** No. It comes off the fixed figure, and the percentage
  charges follow. So a fixed gross can't be discounted below its flat charges.
- **Does a partial reversal give back part of a flat charge?** Yes, in proportion, since reversals
  that cover an amount have to cancel every component.
- **Can a charge be negative, as a withholding is?** No. It's refused.
- **What's fixed in the sum of a fixed net and a fixed gross?** The sum is refused until the caller
  chooses one.
- **Does an amount know its currency?** No. The caller keeps currencies apart.

## Rules that must always hold
1. The net plus every charge is exactly the gross.
2. The figure that I fixed never moves to absorb rounding.
3. Partial reversals that together cover an amount cancel its net, each charge and its gross to
   zero, and I can never reverse more than is left.
4. Adding amounts, or multiplying one by a whole number, never gains or loses a minor unit.
5. Each charge is what I defined: its rate, on its base, rounded my way.
6. A discount never makes anything cost more.
7. The rounding report accounts for the whole difference between the lines and the total.
