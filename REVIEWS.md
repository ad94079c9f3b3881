# Reviews

## 2027-01-09, at fed956c
**No bug was found.** This was tried on the built server:

- 20 random companies of 500 steps each, with restarts, against a model written for this review. Statements, shares, what-ifs, adjustments, payroll, histories, pay runs and balances all agreed with it.
- Edges and odd text: the years 0000 and 9999, leap months, tomorrow and the day after, names that differ only in case or by a dot, NUL and Unicode in ids, repeated JSON keys, and 1,100 mistyped `from=` values.
- A sealed month's pages as a stranger, a colleague, a manager and a reset account. Spent and replaced codes, repeated idempotency keys, and starts with a wrong manager's name.
- Eight callers at once with one code, one return, or one run's total. Six kills during batches of sales, which lost none that was acknowledged, and counted none twice.
- Ten years of plans with 1,000 people and 200 products, and one sale each a month. A run took 9 s, and other writes waited for it.
- Data saved by the first version, a second server on the same data, a linked folder, and a damaged, shortened or missing data file.

### For the owner to decide
README.md or NOTES.md names each of these gaps, so none counts as a bug. Each was tried, and could hurt someone. The worst is first. Numbers 2, 3, 4 and 9 have since been mended.

1. **A manager can seal for someone, for good.** Meg reset ann, used the code, sealed 100,000,000 and reset her again. Ann's own seal got `already_sealed`, and she couldn't see the target until closing. Her 300 units paid 0.00, where a target of 300 pays 300.00.
2. **A locked-out manager can come back as a salesperson.** With a code that she'd kept for bo, meg joined after her lock-out, read his pay and sealed his next month. No route lists whose codes she gave out, so the only sure cure is to reset everyone.
3. **A deadline can be moved into the past until someone seals.** Closing 2027-03 got `too_early`. After a revision with a `seal_by` in 2026, it closed seven weeks early. Nobody can now seal, so all sales earn the `over` rate, and it can't be undone.
4. **The first seal fixes a plan's mistakes.** Cy was left out of a plan. Once others had sealed, adding him got `plan_fixed` and his sale got 400, so he earns nothing that month.
5. **A late `seal_by` lets someone seal with their sales known.** A target for 2026-04 was accepted in 2027.
6. **A run can pay other people than those who were approved.** The next run showed 100.00 for ann. Her sale was returned and an equal one recorded for bo, and the approval of 100.00 then paid bo.
7. **A share gives away a colleague's target in a territory of two.** With a goal of 1,000 and her own 300, ann's share of 140 told her that bo had sealed 420.
8. **A bonus that first appears after its month's run isn't protected.** Bo owed 100.00, and all of his sales for a month came in after a run had covered it. At `protect_percent=100`, his 100.00 for that month paid him 0.00.
9. **Returning a huge mistyped sale doesn't free its units.** After a sale of 100,000,000 was returned in full, the right one of 100 got `too_many_units`. That person can't be credited for the product that month.
10. **A leaver in a plan holds up its closing.** With everyone else sealed, it gets `too_early` until the deadline or the month's end.

### Also seen
These come from the server library, and aren't counted either.

- After a kill, a data file that's then cut short is taken for an unfinished write. The service starts with only a line in its log. Cutting off 20 bytes lost a recorded run, whose bonuses the next would pay again. After a clean stop, it refuses such a file. README.md says nothing of backups.
- A start that locks out the only manager, and gives the new one too short a password, logs a warning and serves with no manager. Another start cures it.
- A misspelled query parameter, such as `protect_precent=100`, is ignored.
- A run whose reply is over 1 MiB gets 409 `already_done` if it's sent again with the same `Idempotency-Key`. Without the key it gets the run.

## 2027-01-09, at aa74a94
**No bug was found.** This review looked where the one above didn't, on the built server unless it says otherwise:

- Ten full years of the largest plan, with every target sealed and 24 million sales. That took 2.5 GB, a run took 6 s and a restart 30 s. Seals that came during a run waited and were saved. A kill early in a run left none of it, and a kill as it ended left it whole, with every balance 0.
- A run of exactly 92,233,720,368,547,758.07, which was recorded, and of one cent more, which was refused.
- Spellings of numbers, months, dates and deadlines, such as exponents, a third decimal, offsets and leap seconds, with the machine in another time zone. Half a surrogate pair and bad UTF-8 in an id.
- Logins and joins that race a reset, joins that race a lock-out, a seal whose body arrives after a reset, and a start that names a salesperson as its manager. Nobody kept or gained access.
- Paging through 2,400 adjustments while eight callers added them, and across a kill. Each was listed once, in order.
- A data file that can't grow, and a memory limit of 128 MB. A batch was refused whole, a run could still be recorded, and a restart lost nothing.
- README.md's example, as written. In scenario tests, a code just before and after its week, and a clock that's set back after closing and after settling.

### For the owner to decide
These are further gaps that README.md or NOTES.md names, so they aren't bugs either. The worst is first. Number 1 has since been mended.

1. **A manager who chose someone's password reads their seals.** Meg joined with ann's code, kept a token and gave ann the password. Ann sealed 300, and meg read it while the month was open. Ann has no route for changing her password, and only a manager can reset it.
2. **An opening run counts adjustments that nobody paid.** Ann's month was settled at 300.00, which is what would have been paid by hand, and a late sale added 50.00. After the opening run her balance was 0.00, and the next run didn't list her. So pay such adjustments by hand too.

### Also seen
These are the server library's ways of holding off callers.

- Someone who keeps sending wrong passwords for ann keeps her from logging in from the same address, with 429. In an office with one address, a colleague could do that until `seal_by`.
- Shares take 0.1 s to read in a territory of 1,000 people with 200 products. When they all asked, 300 at a time, 724 got 503.
