# Notes

## Open questions
1. **What is the formula?** The spec gives none. This uses three rates a unit for each product: one for the target, a lower one for selling over it, and a higher one that's taken back for falling short.
2. **May a shortage lower a bonus?** A smaller target pays less, so simply cutting it would punish someone who met it in spite of an empty warehouse. A different target would then also beat the one that matched the sales. So a shortage never takes a target below what was sold.
3. **How is an unmet goal shared out, and does a share affect pay?** It's split equally within the territory, and has no effect on pay. Splitting it by target, or adding it to the target, would bring back the reason to understate.
4. **Can a bonus be negative?** No: each product's bonus stops at zero. That also caps what a wild overstatement can cost.

## Rules that always hold
1. Whatever I sell, no target would have paid me more than the one that matched it.
2. Selling more never lowers my bonus.
3. Days without stock reduce my target by the published formula, and never cost me money.
4. A late return changes the bonus of the month of its sale, exactly once.
5. Once I've sealed my targets, nobody can change them or the rates that they were sealed under.
6. Nobody else sees my targets before closing, and no colleague sees my pay.
7. The shares of an unmet goal add up to exactly what's missing, and aiming higher never raises mine.
