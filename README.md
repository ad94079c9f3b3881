# Choose Your Own Sales Target

An HTTP service where salespeople seal their own monthly targets, under a bonus formula that pays most for an honest forecast. It's for a company whose salespeople would otherwise understate their prospects to get easy targets.

A month goes through three phases:

1. **Open.** A manager publishes the plan. Each salesperson previews the formula, and seals a target for each product.
2. **Closed.** The targets are totaled by territory, and what they leave of the company's goals is shared out. Sales, returns and shortages come in, and the bonuses follow them.
3. **Settled.** The bonuses to be paid are fixed. Whatever comes in later is listed as an adjustment to that month.

A **pay run** then pays the settled bonuses, each of them once.

## Try it

Build the service, and start it with its first manager:

    stet build
    MANAGER_NAME=meg MANAGER_PASSWORD='a long password' tmp/main

It listens on `HOST` and `PORT` (127.0.0.1:8080), and saves its data in the folder `DATA` (data/).

Then run this in bash, in another terminal. It takes one month from its plan to a pay run, on a service that has no data yet. The month is already over, so that it can be settled. Its plan therefore sets `seal_by`, the deadline for targets, which is otherwise the start of the month.

```sh
api() { curl -s -X "$2" "127.0.0.1:8080$3" -H "Authorization: Bearer $1" ${4:+--json "$4"}; echo; }
field() { sed -E "s/.*\"$1\":\"([^\"]*)\".*/\1/"; }
log_in() { curl -s 127.0.0.1:8080/login -d "name=$1&password=a+long+password" | field token; }

meg=$(log_in meg)
code=$(api $meg POST /people '{"name":"ann"}' | field code)
curl -s 127.0.0.1:8080/join --json '{"code":"'$code'","password":"a long password"}'
ann=$(log_in ann)

api $meg PUT /months/2026-04 '{"seal_by":"2100-01-01T00:00:00Z",
  "products":{"soap":{"over":0.50,"target":1.00,"short":1.50}},
  "territories":{"north":{"salespeople":["ann"],"goals":{"soap":350}}}}'
api $ann GET '/months/2026-04/preview/soap?target=300'
api $ann PUT /months/2026-04/people/ann/targets '{"revision":1,"targets":{"soap":300}}'
api $meg POST /months/2026-04/close
api $meg GET /months/2026-04/territories           # 50 short of the goal

api $meg POST /sales '{"sales":[
  {"id":"inv-1","salesperson":"ann","product":"soap","date":"2026-04-20","units":280}]}'
api $meg PUT /shortages/north/soap/2026-04-07      # reduces her target to 290
api $meg POST /months/2026-04/settle
api $meg POST /returns '{"returns":[{"id":"ret-1","sale":"inv-1","units":20}]}'
api $ann GET /months/2026-04/people/ann/statement  # 275.00 on time, adjusted by -30.00
api $ann GET /months/2026-04/people/ann/what-if/soap

api $meg GET /next-pay-run
api $meg PUT /pay-runs/r1 '{"total":245.00}'
api $ann GET /people/ann/pay                       # paid 245.00, with a balance of 0.00
```

## The formula

Each product has three rates a unit, with `0 < over < target < short`. Sales are counted net of returns.

    reduced target = sealed target × days with stock ÷ days in the month, rounded down
    T              = the number from the reduced target to the sealed one that's nearest to the sales

    bonus = target rate × T + over rate × (sales − T)     if sales ≥ T
    bonus = target rate × T − short rate × (T − sales)    otherwise, but never less than 0

With full stock, T is just the sealed target. At rates of 0.50, 1.00 and 1.50:

| | Sells 200 | Sells 300 | Sells 400 |
|-|-:|-:|-:|
| Target 200 | **200.00** | 250.00 | 300.00 |
| Target 300 | 150.00 | **300.00** | 350.00 |
| Target 400 | 100.00 | 250.00 | **400.00** |

## Pay runs

A run covers every month that's settled when it's recorded. For each person it has:

| Field | What it is |
|-|-|
| `new` | By month, their bonus with its adjustments so far, for each month that no earlier run covered |
| `corrections` | By month, how their bonus for each other settled month has changed since the last run |
| `owed_before` | What they owed after the last run |
| `paid` | The larger of what's due and what's protected |
| `owes` | `paid` less what's due. Later runs recover it |

    due       = new + corrections − owed_before
    protected = the run's protect_percent of new, rounded up to a cent

Months with an amount of 0 are left out, and so is anyone who has no month left and owed nothing. A manager reads `/next-pay-run`, records the run with the total that they approve, and pays out what the recorded run says.

**If you've already paid settled months by hand, record one opening run, and don't pay it out.** Those months are new to the first run, which would otherwise pay them again. Record it before you settle another month. It counts their adjustments so far as paid too, so **pay those adjustments by hand, if you haven't.**

A run's total can be at most 92,233,720,368,547,758.07, which is the most that an amount holds. A larger one gets 409 `total_too_large`, both from `/next-pay-run` and when it's to be recorded. It takes five of the very largest months, all unpaid, to get there.

A run reads every settled month, and other writes wait while it's recorded. That's about 0.1 s for each month of the largest plan.

## Routes

`M` stands for `/months/2026-04`, and `P` for `M/people/NAME`. A salesperson can read only their own `P`. A manager can read anyone's, once the month is closed.

| Route | Who | What it does |
|-|-|-|
| `POST /people`, `POST /people/NAME/reset` | manager | Returns a code for a new salesperson, or for one who has lost their password or code. A reset hides their sealed targets, even from them, until closing |
| `DELETE /people/NAME` | manager | Locks out a salesperson who has left, and keeps their records |
| `POST /join`, `/login`, `/logout` | anyone | Sets a password with a code, gets a token, or ends one |
| `POST /password` | both | Changes the caller's password, given `old_password` and `password`, and returns a new `token`. The old password and all earlier tokens stop working. A wrong old one gets 403 `bad_password`. It hides no seal, and reveals none that a reset has hidden |
| `PUT M` | manager | Publishes the plan, or revises it. Once someone has sealed, a revision can only add salespeople |
| `GET M` | both | The phase, rates, goals and who hasn't sealed. A salesperson sees their own territory |
| `GET M/preview/PRODUCT?target=` | both | What a target would pay. Optionally add `days_without_stock=`, and `sales=` any number of times |
| `PUT P/targets` | salesperson | Seals a target for every product, quoting the plan's `revision` |
| `GET P/targets` | both | The sealed targets |
| `POST M/close` | manager | Ends the sealing, once everyone in the plan has sealed, `seal_by` has come or the month is over. Until then it gets 409 `too_early` |
| `GET M/territories` | manager | Each territory's goals, total targets and shortfalls |
| `GET M/territories/TERRITORY` | manager | The same for one territory, with each person's target and share |
| `GET P/shares` | both | One person's shares of the shortfalls |
| `POST /sales`, `POST /returns` | manager | Records up to 1,000, all or none. It's safe to send any of them again |
| `PUT`, `DELETE /shortages/TERRITORY/PRODUCT/DATE` | manager | Reports a day without stock, or withdraws it |
| `GET P/statement` | both | The bonus for each product, and the figures behind it |
| `GET P/what-if/PRODUCT` | both | What other targets would have paid. Optionally add `target=` any number of times |
| `GET /people/NAME/history/PRODUCT` | both | One person's target, net sales, bonus and best bonus for each month whose plan has them and that product, oldest first, and the `total` of each. A salesperson can read only their own |
| `POST M/settle` | manager | Fixes the on-time bonuses, once the month is over |
| `GET M/payroll` | manager | Each person's on-time bonus, adjustments and total |
| `GET P/adjustments` | both | Each late change and its cause. Pass a page's `next` as `from=` for the following one |
| `GET /next-pay-run` | manager | What a run would pay now. Optionally add `protect_percent=`, from 0 (the default) to 100 |
| `PUT /pay-runs/ID` | manager | Records a run, given its `total` and optionally a `protect_percent`. If it would pay another total, it gets 409 `total_changed`. It's safe to send again, but a recorded id with other details gets 409 `id_reused` |
| `GET /pay-runs`, `/pay-runs/ID` | manager | The runs in the order recorded, or one of them with its people |
| `GET /people/NAME/pay` | both | One person's part in each run, and their `balance`: their settled bonuses, less all that runs have paid. A salesperson can read only their own |

A refusal looks like `{"error":"id_reused","message":"…","field":"sales[3].id"}`.

## Warnings

### Plans and deadlines

**Someone who was left out of a plan can be added while its month is open.** Send the same plan, with their name at the end of an existing territory's list. The revision goes up by one, the seals already made stand, and they have the same deadline as everyone else, even if it has passed. Any other revision after the first seal gets 409 `plan_fixed`. **Nobody can be added after closing,** so whoever is still left out then earns nothing that month.

**Until its month is over, a plan can't be given a deadline that has already come.** That gets 400 for `seal_by`, unless `plan_fixed` applies. The default is the start of the month, so a plan for a month that has begun has to give one. A revision may keep the deadline that the plan has. **A deadline may still be only moments away,** and the month can be closed as soon as it comes.

### Keeping targets secret

**If someone else knows your password, change it before you seal.** Until you do, they can read your targets, as a manager can who joined with your code and gave you the password.

**A manager who uses someone's code can seal for them, and the seal is final.** The service can't tell who used a code. The manager can then reset the account and hand over a code that works, and its owner only finds `already_sealed`.

**A history keeps a seal secret too.** Until a month that someone has sealed is closed, a manager gets it as `{"month":"2026-05","phase":"open"}`, with no figures, and it adds nothing to the `total`. So does its owner, if a reset has hidden it.

## Looking after the service

### Backups

**Back up the data folder,** for example by stopping the service and copying it. After a kill, a data file that has been cut short opens with only a line in the log. It may have lost a recorded run, whose bonuses the next run would pay again.

**Back up before upgrading too,** since an earlier version may refuse data that a later one has written to.

### Managers

To add another manager, start the service with another name and password.

To lock out a manager for good, start it with `LOCK_OUT_MANAGER=NAME`, in any case of letters. Their tokens and their login stop working before any request is answered, and no later start or request brings them back. What they recorded stays, and their name stays taken. If the name isn't a manager's, the service says so and exits without serving. One start can add one manager and lock out another, which is also the cure for a manager's lost or stolen password:

    LOCK_OUT_MANAGER=meg MANAGER_NAME=max MANAGER_PASSWORD='a new password' tmp/main

The start that first locks out a manager also ends every unused code, whoever gave it out. Such a code gets 403 `bad_code`, and a reset gives a new one. Naming that manager again ends no codes. Salespeople keep their passwords and tokens, so reset anyone whose code that manager may already have used.

## What's proved, and what's only tested

`stet prove --thorough` checks the proofs, and `stet test --thorough --scripts` runs the tests. The proofs take the store and sign-in on trust, and don't rule out a request that panics, which saves nothing.

**These are proved of the functions that do the work,** for every input:
- A bonus and a reduced target follow the formula. No target pays more than the one that matches the sales, and neither selling more nor a day without stock lowers a bonus.
- Statements, the payroll, histories, what-ifs and previews work out each bonus by the formula, and their totals add up.
- A territory's shares add up to its shortfall and are equal to within a unit. Aiming higher never raises one.
- A late sale or return adds exactly one adjustment, to the month of the sale. Sending it again changes nothing.
- A run counts each settled bonus exactly once, and works out each person's pay as above.
- Before closing, a target can be opened only by its owner's account, and not even by that once a reset has hidden it.

**These are proved for every route,** including any that's added later, and are also checked on every write:
- Only a manager changes a plan, moves a month on or records a run. No month moves back.
- After the first seal a plan can only gain people, and after closing it can't change.
- A month isn't closed until everyone has sealed, its deadline has come or it's over. Until it's over, it never gets a new deadline that has already come.
- A target is sealed by its owner's account, once, in time, at the plan's rates, and never changes.
- Each sale and return counts once, and no more than a sale's units are returned. No new sale or shortage is dated after tomorrow.
- Sales, returns, settled bonuses, adjustments and recorded runs are never rewritten or forgotten.
- No run pays less than 0, or less than the protected part of what it lists as new.
- An on-time bonus and its adjustments add up to the formula's bonus, each day without stock counts once, and each person's ledger of pay adds up to what the runs paid them. These three proofs start from an empty store, so data from an earlier version has only the check.

**Everything else is only tested,** including:
- That a route accepts a valid request, saves it as it was sent, gives those functions the right figures and sends their answer.
- That a plan lists nobody twice, which the shares rely on, and that a batch is saved whole or not at all.
- Which months are new to a run, that its total leaves nobody out, and all that the pages about pay show.
- That no reply gives away a sealed target or a colleague's pay or sales, and that a reset hides the right seals. Nothing checks what a reply's timing reveals, and NOTES.md says what a share does.
- Accounts, codes, passwords and lock-outs.
- When a month can be settled, and retries after crashes, disk faults and races.

The tests in src/scenes/ run the whole service, and some compare it with plain models. test/largest.py takes the largest plan, of 1,000 salespeople and 200 products, through the built program.
