// A whole company's bonuses, kept in the plainest way, with none of the server's code.

import json { Json }

pub type Person = ann | bo | cy
pub type Product = soap | tea
pub type Area = north | south

pub fn Person.area(self) -> Area {
  if self is :cy { :south } else { :north }
}

// These are already over, so they can be settled.
pub table Period | label: Str | days: Int {
  january        | "2024-01"  | 31
  february       | "2024-02"  | 29
}

// The rates over, on and short of the target, in cents.
pub table rates(period: Period, product: Product) -> (Int, Int, Int) {
  :january  | :soap => (50, 100, 150)
  :january  | :tea  => (10, 41, 203)
  :february | :soap => (98, 99, 100)
  :february | :tea  => (1, 333, 334)
}

pub type Target = Int where 0 <= it <= 150
pub type Amount = Int where 1 <= it <= 120
pub type Slot = Int where 0 <= it <= 2
pub type ReturnId = Int where 0 <= it <= 7
pub type Returned = Int where 1 <= it <= 40
pub type Percent = Int where 0 <= it <= 100

pub data Place { period: Period, person: Person, product: Product }

// Sales are numbered as they're made, and a refund's `sale` counts back from the latest. Refunds
// have few ids, and shortages few days, so that they're often repeated.
pub type Event =
  | sale(place: Place, units: Amount)
  | refund(id: ReturnId, sale: Slot, units: Returned)
  | outage(place: Place, days_before_end: Slot, is_out: Bool)
  | settlement(Period)
  | pay_run(Percent)

pub type Cash = Decimal(2)

// One person's part in a run. Months are given by their labels.
pub data Slip is Json {
  new: Map<Text, Cash>,
  corrections: Map<Text, Cash>,
  owed_before: Cash,
  paid: Cash,
  owes: Cash,
}

pub data Company {
  targets: Map<Place, Int> = Map(),
  sales: List<(Place, Int)> = [],
  returns: Map<Int, (Int, Int)> = Map(),  // By id, each with its sale's number and its units.
  days_out: Set<(Period, Area, Product, Int)> = Set(),
  settled_cents: Map<Place, Int> = Map(),
  cents_at_last_run: Map<(Person, Period), Int> = Map(),
  slips: List<(Person, Slip)> = [],
}

pub fn Company.target(self, place: Place) -> Int { @targets.get(place) else 0 }

pub fn Company.returned(self, sale: Int) -> Int {
  @returns.values().filter(back => back.0 == sale).sum(back => back.1)
}

pub fn Company.net_sales(self, place: Place) -> Int {
  var net = 0
  for number, (where_sold, units) in @sales {
    if where_sold == place { net += units - @returned(number) }
  }

  net
}

pub fn Company.days_without_stock(self, place: Place) -> Int {
  @days_out.count(
    out => (out.0, out.1, out.2) == (place.period, place.person.area(), place.product)
  )
}

// The largest whole target that asks no more for each day with stock than the sealed one did.
pub fn Company.reduced(self, place: Place, target: Int) -> Int {
  days = place.period.days
  var reduced = target
  while reduced * days > target * (days - @days_without_stock(place)) { reduced -= 1 }
  reduced
}

// They get the best that any target between the reduced one and the sealed one would pay.
pub fn Company.cents_with(self, place: Place, sealed: Int) -> Int {
  (over, on_target, short) = rates(place.period, place.product)
  net = @net_sales(place)
  var best = 0
  for target in @reduced(place, sealed)..=sealed {
    best =
      max(best, on_target * target + (if net >= target { over } else { short }) * (net - target))
  }

  best
}

pub fn Company.cents(self, place: Place) -> Int { @cents_with(place, @target(place)) }

// A month's target, net sales, bonus and best bonus, as a history lists them. Money is in cents.
pub fn Company.history(self, place: Place) -> List<Int> {
  net = @net_sales(place)
  [@target(place), net, @cents(place), @cents_with(place, net)]
}

pub fn Company.on_time_cents(self, place: Place) -> Int {
  @settled_cents.get(place) else @cents(place)
}

pub fn Company.settle(edit self, period: Period) {
  for person in Person.all {
    for product in Product.all {
      place = Place { period, person, product }
      cents = @on_time_cents(place)
      @settled_cents[place] = cents
    }
  }
}

// Returns false if the server should refuse it.
pub fn Company.refund(edit self, id: Int, sale: Int, units: Int) -> Bool {
  if @returns.get(id) is some(known) { return known == (sale, units) }
  (_, sold) = @sales.get(sale) else return false
  if @returned(sale) + units > sold { return false }
  @returns[id] = (sale, units)
  true
}

// Returns none until the month is settled.
fn Company.settled_bonus(self, person: Person, period: Period) -> Int? {
  places = Product.all.map(product => Place { period, person, product })
  if @settled_cents.has(places[0]) { places.sum(place => @cents(place)) } else { none }
}

pub fn Company.slips_of(self, person: Person) -> List<Slip> {
  @slips.filter(each => each.0 == person).map(each => each.1)
}

pub fn Company.balance(self, person: Person) -> Int {
  Period.all.sum(period => @settled_bonus(person, period) else 0)
    - @slips_of(person).sum(slip => slip.paid.units)
}

// Returns the slips of those whom the run lists, by name.
pub fn Company.pay(edit self, percent: Int) -> Map<Text, Slip> {
  var listed = Map<Text, Slip>()
  for person in Person.all {
    var new = Map<Text, Cash>(), corrections = Map<Text, Cash>()
    for period in Period.all {
      bonus = @settled_bonus(person, period) else continue
      match @cents_at_last_run.get((person, period)) {
        none => if bonus != 0 { new[period.label] = Cash.units(bonus) }
        some(earlier) => if bonus != earlier {
          corrections[period.label] = Cash.units(bonus - earlier)
        }
      }

      @cents_at_last_run[(person, period)] = bonus
    }

    owed_before = @slips_of(person).last()?.owes else 0
    if new.is_empty() and corrections.is_empty() and owed_before == 0 { continue }
    due = new.values().sum() + corrections.values().sum() - owed_before
    paid = max(due, Cash.units((new.values().sum().units * percent + 99) / 100))
    slip = Slip { new, corrections, owed_before, paid, owes: paid - due }
    @slips.push((person, slip))
    listed[person.name] = slip
  }

  listed
}
