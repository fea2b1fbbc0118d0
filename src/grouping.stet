// Splits balances into as many groups as it can that each sum to zero. A group of n parties can
// settle among themselves in n - 1 movements, so each extra group saves a movement, and the most
// groups give the fewest. Finding the most is NP-hard, so a large pool gets a limited search.

// Up to this many parties are split in the best way. Each one more doubles the time and memory.
pub const max_exact = 20

// The search for small groups gives up after this many steps. It doesn't go by the clock, so that
// the same balances always get the same plan.
const max_steps = 2_000_000

// `numbers` has the number of each balance's group. `is_best` says that no split has more groups.
pub data Grouping { numbers: List<Int>, is_best: Bool }

// The balances have to sum to zero.
pub fn split(balances: [Int], exact_limit: Size = max_exact) -> Grouping {
  var search = Search.new(balances)

  // Two opposite balances are a group of their own in some best split, so this loses nothing.
  search.place_groups(2, 0)
  is_best = search.waiting().size <= exact_limit

  // A small group leaves the most parties for other groups, though it may spoil a better split.
  for size in 3..=exact_limit { search.place_groups(size, exact_limit) }

  rest = search.waiting()
  if rest.size <= exact_limit {
    for group in best_split(rest.map(party => balances[party])) {
      search.place(group.map(position => rest[position]))
    }
  }

  // Any parties that are still waiting make up group 0.
  Grouping { numbers: search.numbers, is_best }
}

type Search {
  balances: List<Int>,
  numbers: List<Int>,  // It's 0 for a party that isn't in a group yet.
  groups: Int = 0,
  waiting_by_balance: Map<Int, List<Int>>,
  steps: Int = 0,
}

fn Search.new(balances: [Int]) -> Search {
  var waiting_by_balance = Map<Int, List<Int>>()
  for party, balance in balances {
    if balance != 0 { waiting_by_balance.get_or_insert(balance, []).push(party) }
  }

  Search { balances, numbers: List.filled(balances.size, 0), waiting_by_balance }
}

fn Search.is_waiting(self, party: Int) -> Bool { @balances[party] != 0 and @numbers[party] == 0 }

fn Search.waiting(self) -> List<Int> {
  List.filled_by(@balances.size, party => Int(party)).filter(party => @is_waiting(party))
}

fn Search.place(edit self, group: [Int]) {
  @groups += 1
  for party in group {
    @numbers[party] = @groups
    @waiting_by_balance[@balances[party]].retain(other => other != party)
  }
}

// Places groups of `size` parties, until there are no more or at most `enough` parties are waiting.
fn Search.place_groups(edit self, size: Int, enough: Int) {
  var waiting = @waiting().size
  for first in 0..@balances.size {
    if waiting <= enough { return }

    var group: List<Int> = [first]
    if @is_waiting(first) and @complete(edit group, @balances[first], size) {
      @place(group)
      waiting -= size
    }
  }
}

// Tries to bring a group, whose balances sum to `total`, up to `size` parties that sum to zero. It
// only adds parties that come after the group's last. If it can't, it leaves the group as it was.
// allow(may-not-terminate): Each call adds a party to the group, so it's less than `size` calls deep.
fn Search.complete(edit self, edit group: List<Int>, total: Int, size: Int) -> Bool {
  last = group[group.size - 1]
  if group.size == size - 1 {
    candidates = @waiting_by_balance.get(-total) else return false
    group.push(candidates.first_where(party => party > last) else return false)
    return true
  }

  for next in last + 1..@balances.size {
    if @steps >= max_steps { return false }
    @steps += 1
    if not @is_waiting(next) { continue }

    group.push(next)
    if @complete(edit group, total + @balances[next], size) { return true }
    _ = group.pop()
  }

  false
}

// Returns the most groups that the balances can be split into, as lists of positions.
//
// A subset is a bit mask. `most[subset]` is the most disjoint groups inside it: the most that it
// has with any one member left out, and one more if the subset itself sums to zero.
fn best_split(balances: [Int]) -> List<List<Int>> {
  require balances.size <= max_exact

  everyone = (1 << balances.size) - 1
  var sums = List.filled(everyone + 1, 0), most = List.filled(everyone + 1, u8(0))
  for subset in 1..=everyone {
    lowest = u64(subset).trailing_zeros()
    sums[subset] = sums[subset & (subset - 1)] + balances[lowest]
    without = subset ^ (1 << best_to_leave_out(subset, most))
    most[subset] = most[without] + if sums[subset] == 0 { 1 } else { 0 }
  }

  // Leave out one member at a time. Whenever the rest sum to zero, so do those just left out.
  var groups = List<List<Int>>(), group = List<Int>(), rest = everyone
  while rest != 0 {
    member = best_to_leave_out(rest, most)
    group.push(member)
    rest ^= 1 << member
    if sums[rest] == 0 { groups.push(replace(edit group, [])) }
  }

  groups
}

// Returns the member without whom the subset has the most groups.
fn best_to_leave_out(subset: Int, most: [u8]) -> Int {
  var best = Int(u64(subset).trailing_zeros()), others = subset & (subset - 1)
  while others != 0 {
    member = Int(u64(others).trailing_zeros())
    if most[subset ^ (1 << member)] > most[subset ^ (1 << best)] { best = member }
    others &= others - 1
  }

  best
}
