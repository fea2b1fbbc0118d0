import random

fn carrier(balance: Balance) -> Party { Party { name: "", balance, stock: none, counted_at: none } }

fn depot(balance: Balance, stock: ledger.Stock) -> Party {
  Party { name: "", balance, stock, counted_at: Moment.epoch() }
}

expect plan([]).movements == []
expect plan([carrier(0), depot(0, 0)]).movements == []

test "a chain of debts is one movement, which passes by the depot in the middle" {
  expect plan([carrier(30), depot(0, 0), depot(-30, 30)]).movements
    == [IndexedMovement { from: 2, to: 0, pallets: 30 }]
}

test "a depot that's one pallet short stops the plan" {
  expect plan([carrier(30), depot(-30, 29)]) fails NotEnoughStock {}
  expect [carrier(-30), depot(30, 0), depot(-30, 29)].map(party => shortfall(party)) == [0, 0, 1]
}

type SmallBalance = Int where -20 <= it <= 20

// Adds the balance that brings the sum to zero.
fn balanced(balances: [SmallBalance]) -> List<Int> {
  var all: List<Int> = balances.map(balance => Int(balance))
  all.push(-all.sum())
  all
}

test "the ledger accepts a plan's movements in order, from yards with nothing to spare" (
  balances: List<SmallBalance>,
) {
  parties = balanced(balances).map(balance => depot(balance, max(-balance, 0)))
  var pool = ledger.Ledger {}
  for id, party in parties { pool.parties[id] = party }

  for movement in plan(parties).movements {
    IndexedMovement { from, to, pallets } = movement
    _ = pool.record(ledger.NewTransfer { from_id: from, to_id: to, pallets })
  }

  expect pool.parties.all((_, party) => party.balance == 0)
}

test "groups that can settle among themselves do" {
  found = plan([carrier(-4), carrier(-6), carrier(5), carrier(3), carrier(1), carrier(1)])
  expect found.movements.size == 4 and found.is_shortest
}

// A slow model that knows nothing of groups. It tries passing the first party's whole balance to
// each of the others in turn.
fn fewest_movements(balances: [Int]) -> Int {
  first = balances.first() else return 0
  if first == 0 { return fewest_movements(balances[1..]) }

  var fewest = balances.size
  for other in 1..balances.size {
    var rest = copy balances[1..]
    rest[other - 1] += first
    fewest = min(fewest, 1 + fewest_movements(rest))
  }

  fewest
}

test "no plan is shorter" (balances: [SmallBalance; 7]) {
  all = balanced(balances)
  found = plan(all.map(balance => carrier(balance)))
  expect found.is_shortest and found.movements.size == fewest_movements(all)
}

test "no plan is shorter for any five small balances and the one that evens them" {
  choices: List<SmallBalance> = [-5, -3, -2, 1, 4, 6]
  for n in 0..6.pow(5) {
    all = balanced(List.filled_by(5, place => choices[n / 6.pow(place) % 6]))
    expect plan(all.map(balance => carrier(balance))).movements.size == fewest_movements(all)
  }
}

// ## Pools near the limit of the exact search

// `fewest_movements` is too slow past nine parties, so this second model stands in for it. It
// counts on each group that settles by itself saving one movement, but takes none of the planner's
// shortcuts. A group is a bit mask.
fn fewest_by_groups(balances: [Int]) -> Int {
  unsettled = balances.filter(balance => balance != 0)
  var sums: List<Int> = [0], groups = List<Int>()
  for balance in unsettled { sums += sums.map(sum => sum + balance) }
  for group, sum in sums {
    if group != 0 and sum == 0 { groups.push(group) }
  }

  var known = Map<Int, Int>()
  unsettled.size - most_groups(sums.size - 1, groups, edit known)
}

// Tries the first of the `parties` in each group that it could be in.
// allow(may-not-terminate): Each call has fewer parties.
fn most_groups(parties: Int, groups: [Int], edit known: Map<Int, Int>) -> Int {
  if known.get(parties) is some(most) { return most }

  possible = groups.filter(group => (group & parties) == group)
  first = parties & -parties
  var most = 0
  for group in possible {
    if (group & first) != 0 {
      most = max(most, 1 + most_groups(parties ^ group, possible, edit known))
    }
  }

  known[parties] = most
  most
}

test "the two models agree" (balances: [SmallBalance; 7]) {
  expect fewest_by_groups(balanced(balances)) == fewest_movements(balanced(balances))
}

// Returns nonzero balances that sum to zero, and of which no two are opposites.
fn unpaired_balances(size: Size, largest: Int, seed: Int) -> List<Int> {
  var rng = random.new(u64.wrap(seed))
  loop {
    var balances = List<Int>()
    for _ in 1..size { balances.push(rng.below(2 * largest + 1) - largest) }
    balances.push(-balances.sum())
    if not balances.any(balance => balances.has(-balance)) { return balances }
  }
}

test "no plan is shorter for 9 to 20 parties" {
  set_time_limit(120s)
  (size, largest) = (each(9..=20), each(40, 200, 2_000))
  balances = unpaired_balances(size, largest, size + largest)
  found = plan(balances.map(balance => carrier(balance)))
  expect found.is_shortest and found.movements.size == fewest_by_groups(balances)
}

// Five groups of four, each on a scale of its own, but for the 1, 2 and -3. Those make a group of
// three that the limited search takes first, and that breaks up the first three groups of four.
const awkward_twenty: List<Int> = [
  1, 110, 120, -231,
  2, 1_100, 1_200, -2_302,
  -3, 11_000, 12_000, -22_997,
  100_000, 110_000, 120_000, -330_000,
  1_000_000, 1_100_000, 1_300_000, -3_400_000,
]

test "twenty parties get the shortest plan, however many others are settled or paired" {
  set_time_limit(120s)
  expect fewest_by_groups(awkward_twenty) == 15

  pairs = each(0, 1, 300)
  var balances = copy awkward_twenty
  for pair in 0..pairs { balances = [pair + 1] + balances + [0, -pair - 1] }
  found = plan(balances.map(balance => carrier(balance)))
  expect found.is_shortest and found.movements.size == 15 + pairs
}

test "twenty-one parties get a plan that may be longer, and that doesn't claim to be the shortest" {
  set_time_limit(120s)
  balances = awkward_twenty[..19] + [-1_600_000, -1_800_000]
  found = plan(balances.map(balance => carrier(balance)))
  expect balances.size == 21 and fewest_by_groups(balances) == 16
  expect not found.is_shortest and found.movements.size <= 17
}

type SmallLimit = Int where 0 <= it <= 10

test "a split is called the best just up to the limit, wherever that is, and then it is the best" (
  drawn: [SmallBalance; 9],
  limit: SmallLimit,
) {
  balances = balanced(drawn)
  var unpaired = List<Int>()
  for balance in balances.filter(balance => balance != 0) {
    if unpaired.find(-balance) is some(at) {
      _ = unpaired.remove(at)
    } else {
      unpaired.push(balance)
    }
  }

  found = grouping.split(balances, limit)
  expect found.is_best == (unpaired.size <= limit)
  if found.is_best {
    groups = Set.of(found.numbers.filter(number => number != 0)).size
    expect balances.count(balance => balance != 0) - groups == fewest_by_groups(balances)
  }
}
