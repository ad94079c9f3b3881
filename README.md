# Choose Your Own Sales Target

An HTTP service where salespeople seal their own monthly targets, under a bonus formula that pays most for an honest forecast. A month goes through three phases:

1. **Open.** A manager publishes the plan. Each salesperson previews the formula, and seals a target for each product.
2. **Closed.** The targets are totaled by territory, and what they leave of the company's goals is shared out. Sales, returns and shortages come in, and the bonuses follow them.
3. **Settled.** The bonuses to be paid are fixed. Whatever comes in later is listed as an adjustment to that month.

A **pay run** then pays the settled bonuses, each of them once.

## The formula

Each product has three rates a unit, with `0 < over < target < short`. Sales are counted net of returns.

    reduced target = sealed target × days with stock ÷ days in the month, rounded down
    T              = the number from the reduced target to the sealed one that's nearest to the sales

    bonus = target rate × T + over rate × (sales − T)     if sales ≥ T
    bonus = target rate × T − short rate × (T − sales)    otherwise, but never less than 0

With full stock, T is just the sealed target. At rates of 0.50, 1.00 and 1.50:

| | Sells 200 | Sells 300 | Sells 400 |
|-|-:|-:|-:|
| Target 200 | **200.00** | 250.00 | 300.00 |
| Target 300 | 150.00 | **300.00** | 350.00 |
| Target 400 | 100.00 | 250.00 | **400.00** |

## Pay runs

A run covers every month that's settled when it's recorded. For each person it has:

| Field | What it is |
|-|-|
| `new` | By month, their bonus with its adjustments so far, for each month that no earlier run covered |
| `corrections` | By month, how their bonus for each other settled month has changed since the last run |
| `owed_before` | What they owed after the last run |
| `paid` | The larger of what's due and what's protected |
| `owes` | `paid` less what's due. Later runs recover it |

    due       = new + corrections − owed_before
    protected = the run's protect_percent of new, rounded up to a cent

Months with an amount of 0 are left out, and so is anyone who has no month left and owed nothing. A manager reads `/next-pay-run`, records the run with the total that they approve, and pays out what the recorded run says.

**If you've already paid settled months by hand, record one opening run, and don't pay it out.** Those months are new to the first run, which would otherwise pay them again. Record it before you settle another month. It counts their adjustments so far as paid too.

A run's total can be at most 92,233,720,368,547,758.07, which is the most that an amount holds. A larger one gets 409 `total_too_large`, both from `/next-pay-run` and when it's to be recorded. It takes five of the very largest months, all unpaid, to get there.

A run reads every settled month, and other writes wait while it's recorded. That's about 0.1 s for each month of the largest plan.

## Running it

    stet build
    MANAGER_NAME=meg MANAGER_PASSWORD='a long password' tmp/main

It listens on `HOST` and `PORT` (127.0.0.1:8080), and saves its data in the folder `DATA` (data/). To add another manager, start it with another name and password.

To lock out a manager for good, start it with `LOCK_OUT_MANAGER=NAME`, in any case of letters. Their tokens and their login stop working before any request is answered, and no later start or request brings them back. What they recorded stays, and their name stays taken. If the name isn't a manager's, the service says so and exits without serving. One start can add one manager and lock out another, which is also the cure for a manager's lost or stolen password:

    LOCK_OUT_MANAGER=meg MANAGER_NAME=max MANAGER_PASSWORD='a new password' tmp/main

The start that first locks out a manager also ends every unused code, whoever gave it out. Such a code gets 403 `bad_code`, and a reset gives a new one. Salespeople keep their passwords and tokens, so reset anyone whose code that manager may already have used.

This takes one month from its plan to a pay run. It uses a month that's already over, so that it can be settled, and so it has to set `seal_by`, which is otherwise the start of the month.

```sh
api() { curl -s -X "$2" "127.0.0.1:8080$3" -H "Authorization: Bearer $1" ${4:+--json "$4"}; echo; }
field() { sed -E "s/.*\"$1\":\"([^\"]*)\".*/\1/"; }
log_in() { curl -s 127.0.0.1:8080/login -d "name=$1&password=a+long+password" | field token; }

meg=$(log_in meg)
code=$(api $meg POST /people '{"name":"ann"}' | field code)
curl -s 127.0.0.1:8080/join --json '{"code":"'$code'","password":"a long password"}'
ann=$(log_in ann)

api $meg PUT /months/2026-04 '{"seal_by":"2100-01-01T00:00:00Z",
  "products":{"soap":{"over":0.50,"target":1.00,"short":1.50}},
  "territories":{"north":{"salespeople":["ann"],"goals":{"soap":350}}}}'
api $ann GET '/months/2026-04/preview/soap?target=300'
api $ann PUT /months/2026-04/people/ann/targets '{"revision":1,"targets":{"soap":300}}'
api $meg POST /months/2026-04/close
api $meg GET /months/2026-04/territories           # 50 short of the goal

api $meg POST /sales '{"sales":[
  {"id":"inv-1","salesperson":"ann","product":"soap","date":"2026-04-20","units":280}]}'
api $meg PUT /shortages/north/soap/2026-04-07      # reduces her target to 290
api $meg POST /months/2026-04/settle
api $meg POST /returns '{"returns":[{"id":"ret-1","sale":"inv-1","units":20}]}'
api $ann GET /months/2026-04/people/ann/statement  # 275.00 on time, adjusted by -30.00
api $ann GET /months/2026-04/people/ann/what-if/soap

api $meg GET /next-pay-run
api $meg PUT /pay-runs/r1 '{"total":245.00}'
api $ann GET /people/ann/pay                       # paid 245.00, with a balance of 0.00
```

## Routes

`M` stands for `/months/2026-04`, and `P` for `M/people/NAME`. A salesperson can read only their own `P`. A manager can read anyone's, once the month is closed.

| Route | Who | What it does |
|-|-|-|
| `POST /people`, `POST /people/NAME/reset` | manager | Returns a code for a new salesperson, or for one who has lost their password or code. A reset hides their sealed targets, even from them, until closing |
| `DELETE /people/NAME` | manager | Locks out a salesperson who has left, and keeps their records |
| `POST /join`, `/login`, `/logout` | anyone | Sets a password with a code, gets a token, or ends one |
| `POST /password` | both | Changes the caller's password, given `old_password` and `password`, and returns a new `token`. The old password and all earlier tokens stop working. A wrong old one gets 403 `bad_password`. It hides no seal, and reveals none that a reset has hidden |
| `PUT M` | manager | Publishes the plan, or revises it. Once someone has sealed, a revision can only add salespeople |
| `GET M` | both | The phase, rates, goals and who hasn't sealed. A salesperson sees their own territory |
| `GET M/preview/PRODUCT?target=` | both | What a target would pay. Optionally add `days_without_stock=`, and `sales=` any number of times |
| `PUT P/targets` | salesperson | Seals a target for every product, quoting the plan's `revision` |
| `GET P/targets` | both | The sealed targets |
| `POST M/close` | manager | Ends the sealing, once everyone in the plan has sealed, `seal_by` has come or the month is over. Until then it gets 409 `too_early` |
| `GET M/territories` | manager | Each territory's goals, total targets and shortfalls |
| `GET M/territories/TERRITORY` | manager | The same for one territory, with each person's target and share |
| `GET P/shares` | both | One person's shares of the shortfalls |
| `POST /sales`, `POST /returns` | manager | Records up to 1,000, all or none. It's safe to send any of them again |
| `PUT`, `DELETE /shortages/TERRITORY/PRODUCT/DATE` | manager | Reports a day without stock, or withdraws it |
| `GET P/statement` | both | The bonus for each product, and the figures behind it |
| `GET P/what-if/PRODUCT` | both | What other targets would have paid. Optionally add `target=` any number of times |
| `GET /people/NAME/history/PRODUCT` | both | One person's target, net sales, bonus and best bonus for each month whose plan has them and that product, oldest first, and the `total` of each. A salesperson can read only their own |
| `POST M/settle` | manager | Fixes the on-time bonuses, once the month is over |
| `GET M/payroll` | manager | Each person's on-time bonus, adjustments and total |
| `GET P/adjustments` | both | Each late change and its cause. Pass a page's `next` as `from=` for the following one |
| `GET /next-pay-run` | manager | What a run would pay now. Optionally add `protect_percent=`, from 0 (the default) to 100 |
| `PUT /pay-runs/ID` | manager | Records a run, given its `total` and optionally a `protect_percent`. If it would pay another total, it gets 409 `total_changed`. It's safe to send again, but a recorded id with other details gets 409 `id_reused` |
| `GET /pay-runs`, `/pay-runs/ID` | manager | The runs in the order recorded, or one of them with its people |
| `GET /people/NAME/pay` | both | One person's part in each run, and their `balance`: their settled bonuses, less all that runs have paid. A salesperson can read only their own |

**Someone who was left out of a plan can be added while its month is open.** Send the same plan, with their name at the end of an existing territory's list. The revision goes up by one, the seals already made stand, and they have the same deadline as everyone else, even if it has passed. Any other revision after the first seal gets 409 `plan_fixed`. **Nobody can be added after closing,** so whoever is still left out then earns nothing that month.

**Until its month is over, a plan can't be given a deadline that has already come.** That gets 400 for `seal_by`, unless `plan_fixed` applies. The default is the start of the month, so a plan for a month that has begun has to give one. A revision may keep the deadline that the plan has. **A deadline may still be only moments away,** and the month can be closed as soon as it comes.

**A history keeps a seal secret too.** Until a month that someone has sealed is closed, a manager gets it as `{"month":"2026-05","phase":"open"}`, with no figures, and it adds nothing to the `total`. So does its owner, if a reset has hidden it.

**If someone else knows your password, change it before you seal.** Until you do, they can read your targets, as a manager can who joined with your code and gave you the password.

**A manager who uses someone's code can seal for them, and the seal is final.** The service can't tell who used a code. The manager can then reset the account and hand over a code that works, and its owner only finds `already_sealed`.

A refusal looks like `{"error":"id_reused","message":"…","field":"sales[3].id"}`.

## What's proved, and what isn't

The proofs take the store and sign-in on trust. They're about calls that return, so they don't rule out a request that panics, which saves nothing.

Unless a rule is said to be proved for every route, its proof covers just the function that does the work. That a route calls it with the right month, person and figures, and writes its answer as JSON, is only tested. So is that a valid request is accepted, except where it's said below.

**The formula is proved** for every set of rates, target, sales result and number of days without stock:
- A product's bonus and reduced target are those of the formula above.
- No target pays more than the one that matches the sales. If anything was sold, a lower target pays strictly less, and so does one that's still higher after its reduction.
- Selling more never lowers a product's bonus, and nor does another day without stock.
- For the total of a person's products too, no targets pay more than the matching ones, and selling more never lowers it.

**What people are shown is proved to follow it:**
- A statement has the formula's reduced target and bonus for each of the plan's products, and their total. The payroll has that total for just the people in the plan, and the sum of them all.
- A history lists just the months whose plan has that person and product, once each and oldest first. Each has its phase and the statement's figures, and each total is the sum of the figures shown.
- While a sealed month is open, a history has no figures for it if the reader is a manager, or if a reset has hidden the seal. No month keeps the page from a manager or from its owner.
- A what-if applies the formula to the stored figures, and a preview to the plan's rates and the month's length in the calendar.
- A territory's total is the sum of its people's targets, and its shortfall is what that leaves of the goal. The shares are equal to within a unit and add up to it, and a higher total never raises one.

These are only tested:
- The amounts that a preview or a what-if picks when it's given none.
- The lists of adjustments and of days without stock, and refusing a `from=` that marks no place.
- Refusing a plan that lists someone twice, which the shares rely on.

**A late return is proved to adjust its month exactly once:**
- A new return takes its units off the figures for its sale's month, person and product, and changes no others. That never raises the bonus. A new sale likewise adds its units to its own month.
- If the month is settled, either one leaves the on-time bonus alone, and adds just one adjustment, which names it and is for the change in the bonus. Before that, it changes the on-time bonus and adds none.
- One whose id is already recorded changes nothing, and is refused unless all its details match.
- A new return isn't refused, however late, if its sale has that many units left and was made by someone in a closed month's plan.
- A new sale isn't refused if its person and product are in a closed month's plan, it's dated no later than tomorrow, and it leaves their sales of that product within 100,000,000 for the month, net of returns.

These are about one sale or return. That a batch records all of its entries or none is only tested. One bad entry refuses the good ones with it.

**These are proved for every route,** including any that's added later. They're also checked on every write, which saves nothing if a check fails:
- Only a manager changes a plan or moves a month on, and no month moves back. Once anyone has sealed or it's closed, a plan's rates, territories, goals and deadline are fixed, and everyone in it keeps their place. People can only be added, at the ends of its lists, and only until closing.
- While anyone in a month's plan hasn't sealed, it can't be closed before its deadline or its end, whichever is first. Until a month is over, it's never given a new deadline that has already come. But until the first seal, a manager can move the deadline to any time that's still ahead.
- A target is sealed by its owner's account, once, in time, at the plan's rates. Neither it nor its rates change afterward. That a seal has a target for every product is only tested.
- A sale or a return is never changed or forgotten, and counts once, in the month of the sale. No more than a sale's units are returned.
- No sale or shortage is newly recorded for a day after tomorrow, in UTC by the machine's clock.
- A settled bonus or an adjustment is never rewritten.
- A seal that a reset has hidden stays hidden until its month is closed.
- An on-time bonus and its adjustments add up to what the formula gives.
- A target's reduction uses the true length of its month, and the days without stock that were reported for its product and territory, each counted once.

These judge by the stored plan. That it's saved as the manager sent it, with each name tied to the right account, is only tested. The last two proofs start from an empty store, so for rows that an earlier version saved there's only the check.

**Pay runs are proved to pay each bonus once.** The service keeps a ledger of the bonuses that runs have counted for each person. Paying a run leaves everyone's ledger with exactly their bonus for each settled month, and nothing for any other. These are proved for every route:
- The bonuses in a ledger add up to all that runs have paid its owner, less what they owe.
- No run pays anyone less than 0, or less than the protected part of their new bonuses.
- Only a manager records a run, and a recorded run is never changed, added to or forgotten.

The last two are also checked on every write, as is that a ledger's amounts paid and owed change by just what a run says. The first starts from a store with no runs.

A person's five fields in a run are proved to be as the table above says, and its total to be the sum for the people that it lists. These are only tested:
- That a run lists everyone whom it records as paid, so that its total leaves nobody out.
- Finding the months that earlier runs covered, which decides what's new and so what's protected.
- Refusing a reused id, or a total that has changed or is too large.
- All that the pages about pay show, including the next run and a balance.

**Targets are proved to stay sealed.** A person's targets and bonuses for a month can only be opened through their *sheet* for that month. What a sheet gives, or how it's refused:
- Never depends on a target in an open month, unless the caller is its owner and no reset has hidden it. That includes the sheets behind the totals, the shares and the payroll.
- Never depends on a colleague's figures, when it's opened in a salesperson's name.

This stops at the sheet, and says nothing of timing. That whole replies give nothing away is tested, by comparing servers that differ only in the secret. NOTES.md says what a share reveals after closing. It's also only tested that:
- A new hire never gets someone else's account, and a reset hides the right person's seals.
- A change of password ends the old one and every earlier token.
- No page goes to a session that ended while it was being read.
- No route compares a stored row with a guess.
- A closed month's totals and payroll go only to managers.

**That no colleague sees your pay is only partly proved.** A salesperson is proved to open only their own sheets and payments. But once a month is closed, a route can open anyone's sheet without asking who the caller is, as the shares do. Single sales and returns need no sheet at all. That no page passes your pay or your sales on to a colleague is only tested.

**That a locked-out manager stays out is tested,** on every route and across restarts. The compiler checks only that no route uses the permission that it would take to bring one back. That their lock-out ends every unused code is only tested too, against a plain model and under crashes.

**Also only tested:** accounts, the time at which a month can be settled, and retries after crashes, disk faults and races. Two plain models check the replies, one of them for several people, products and months. test/largest.py runs the largest plan, of 1,000 salespeople and 200 products, through the built server.
