# Notes

## Rules that always hold
1. Whatever I sell, no target would have paid me more than the one that matched it.
2. Selling more never lowers my bonus.
3. Days without stock reduce my target by the published formula, and never cost me money.
4. A late return changes the bonus of the month of its sale, exactly once.
5. Once I've sealed my targets, nobody can change them. The first seal, or closing, also fixes the plan, so a wrong rate stays, and a product that was left out earns nothing that month. People can still be added until closing, which changes nobody else's targets, rates, territory or deadline. Such a revision may give products, goals and territories in any order, but it can't give a goal of 0 in place of none, or leave out a `seal_by` that isn't the default.
6. If I haven't sealed, nobody can close my month before its deadline or its end, whichever is first. Until the month is over, it's never given a new deadline that has already come.
7. Nobody else sees my targets before closing, even by resetting my account, and no colleague sees my pay.
8. The shares of an unmet goal add up to exactly what's missing, and aiming higher never raises mine.
9. No sale or shortage is newly recorded for a day after tomorrow.
10. After each pay run, all that I've been paid, less what I owe, is exactly my bonuses for all settled months. Nothing is missed, or paid or recovered twice.
11. No run pays me less than 0, or less than the protected part of my new bonuses.
12. A recorded run is never changed or forgotten.
13. Every figure that my history shows for a month agrees with that month's statement, and each total is exactly the sum of the figures shown.
14. A manager who has been locked out can never read or change anything again with that account.
15. My account can't be opened by a code from before a manager's lock-out, or a token from before I changed my password.

## Other rules

### Accounts
- A name is given out once. Inviting it again, in any case of letters, gets 409 `taken`, even if its owner hasn't joined or has left.
- A code lasts a week, and a reset replaces it.
- Logins, plans, resets and lock-outs take a name in any case of letters. Sales and the paths under a month need it exactly as it was invited, which is how the plan shows it.
- Whoever knows a password can change it, and its owner then needs a reset. Changing it to the same one is accepted, and only ends the earlier tokens.
- After a few wrong old passwords, further tries at changing one are slowed down, and may get 429. A new password that's too short gets 400 even if the old one is wrong too.
- `LOCK_OUT_MANAGER` has to name someone who was a manager before that start, and may name the only one. A start that's refused for it adds no manager either.
- A manager's lock-out and the end of the unused codes are saved together, before the service listens. Both stand if it then can't listen, as on a port that's in use.

### Plans and targets
- A plan has at most 200 products, 100 territories and 1,000 salespeople. Their names are 1 to 64 ASCII letters, digits, dots, dashes or underscores, and don't begin with a dot.
- A rate is from 0.01 to 1,000.00, in one currency.
- Units are whole numbers, up to 100,000,000 for a target, a goal, a single sale, or a person's monthly sales of a product net of returns. A statement's `sold` and `returned` are the full sums, and may be larger.
- Days and months begin and end in UTC.
- A salesperson is in one territory a month, and a manager can't be one.
- A plan may list someone who is locked out. They can't seal, but closing waits for them, and they're paid for their sales and get a share, like anyone else.
- `seal_by` may fall after the month begins, so that a late plan can be used. Whoever seals late already knows some of their sales, or all of them.
- A revision with no `seal_by` asks for the start of the month, and doesn't keep another deadline.
- A plan is refused first for `plan_fixed`, then for a deadline that has already come, and only then are its names and goals looked up.
- A salesperson who doesn't seal has a target of 0, so every unit earns the `over` rate. That's no secret, so a manager sees even an open month in their history, with figures of 0.
- After a reset, a salesperson's own pages for an open month that they had sealed get 409 `hidden_by_reset`. The targets still count.

### Shares
- A product with no goal has a goal of 0. A surplus in one product or territory doesn't make up for another's shortfall.
- A shortfall is split equally among everyone in its territory, whether or not they sealed. The odd units go to those who are listed first, and a share has no effect on pay.
- A share is shown however small the territory is. It tells a salesperson their territory's total target, and so in a territory of two, their colleague's.

### Sales, returns and shortages
- Sales and shortages are refused until their month is closed, and a return until its sale is recorded. So is a sale by someone, or of a product, that isn't in the month's plan.
- A new sale or shortage that's dated after tomorrow gets 409 `too_early`, unless another refusal applies to it. One that's already recorded can be repeated, returned or withdrawn, whatever its date.
- A sale's id is for one product on one invoice. An id that's sent again with other details is refused. Correct a sale with a return, and a return with a new sale.
- Every calendar day counts toward a shortage, including weekends.
- There's no time limit on a late report. It's listed as an adjustment even if it changes the bonus by 0.
- A `from=` that marks no place in that list of adjustments, such as another list's `next`, gets 400, once the caller is known to be allowed to read the list. An empty one gets the first page.

### Pay runs
- A run covers a settled month for everyone, even if it lists nobody. So a bonus that was 0 then, and rises later, is a correction, and isn't protected.
- Only a run's total is approved. If late reports move people's pay but leave the sum as it was, the run is recorded with the new amounts.
- What someone owes is never written off. A leaver who owes something is listed in every later run.
- A run's id is spelled like a name in a plan, or else gets 404. It's matched exactly, so `r1` and `R1` are two runs. A bad total or percent gets 400 even under a recorded id.
- A run's people are in the order of their names, with capitals first.
