// The sum of each group that has a nonzero balance in it.
fn group_sums(balances: [Int], grouping: Grouping) -> List<Int> {
  var sums = Map<Int, Int>()
  for party, balance in balances {
    if balance != 0 { sums.get_or_insert(grouping.numbers[party], 0) += balance }
  }

  sums.values()
}

type SmallBalance = Int where -30 <= it <= 30
type SmallLimit = Int where 0 <= it <= 8

test "every group sums to zero, wherever the exact search takes over" (
  drawn: List<SmallBalance>,
  limit: SmallLimit,
) {
  var balances: List<Int> = drawn.map(balance => Int(balance))
  balances.push(-balances.sum())
  expect group_sums(balances, split(balances, limit)).all(sum => sum == 0)
}

test "pairs don't count toward the exact search's limit" {
  balances: List<Int> = [5, 7, -3, 9, -5, -7, -9, 1, 2, 0]
  grouping = split(balances, 3)
  expect grouping.is_best and group_sums(balances, grouping) == [0, 0, 0, 0]
}

test "past the limit, small groups are still found, but the split isn't called the best" {
  balances: List<Int> = [1, 100, 10_000, 2, 200, 20_000, 400, -3, -700, -30_000]
  grouping = split(balances, 4)
  expect not grouping.is_best and group_sums(balances, grouping) == [0, 0, 0]
}
