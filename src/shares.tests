import ./ledger { Balance, Stock, max_pallets }

fn carrier(balance: Balance) -> Party { Party { name: "", balance, stock: none, counted_at: none } }

fn depot(balance: Balance, stock: Stock) -> Party {
  Party { name: "", balance, stock, counted_at: Moment.epoch() }
}

expect amounts([]) == []
expect amounts([carrier(0), depot(0, 5)]) == [0, 0]

test "a short depot hands over its stock, and those who are owed share what there is" {
  expect amounts([depot(50, 50), depot(-60, 25), depot(20, 80), carrier(-10)]) == [25, -25, 10, -10]
  expect amounts([carrier(30), depot(-30, 0)]) == [0, 0]
}

test "leftover pallets go to the largest fractions, and then to the earliest parties" {
  expect amounts([carrier(35), depot(-35, 0), carrier(10), carrier(-10)]) == [8, 0, 2, -10]
  expect amounts([carrier(6), carrier(1), carrier(3), depot(-10, 6)]) == [4, 0, 2, -6]
  expect amounts([carrier(0), carrier(5), carrier(5), carrier(5), depot(-15, 2)])
    == [0, 1, 1, 0, -2]
}

test "shares are exact even if the total times a balance is past 64 bits" {
  size = each(20, 500)
  var parties =
    List.filled(size, carrier(max_pallets)) + List.filled(size, depot(-max_pallets, max_pallets))
  parties[size].stock = max_pallets - 1
  expect amounts(parties)[..size] == List.filled(size - 1, max_pallets) + [max_pallets - 1]
}

// A slow model, which hands out the leftover pallets one at a time.
fn model_amounts(parties: [Party]) -> List<Int> {
  var found = List.filled(parties.size, 0), total = 0, all_owed = 0
  for i, party in parties {
    if party.balance > 0 { all_owed += party.balance }
    if party.balance < 0 {
      found[i] = if party.stock is some(stock) { max(party.balance, -stock) } else { party.balance }
      total -= found[i]
    }
  }

  var fractions = List.filled(parties.size, i128(-1))
  for i, party in parties {
    if party.balance > 0 {
      found[i] = Int(i128(total) * party.balance / all_owed)
      fractions[i] = i128(total) * party.balance % all_owed
    }
  }

  while found.sum() < 0 {
    var best = 0
    for i, fraction in fractions {
      if fraction > fractions[best] { best = i }
    }

    found[best] += 1
    fractions[best] = -1
  }

  found
}

// Adds carriers until the balances sum to zero.
fn balanced(drawn: [(Balance, Stock?)]) -> List<Party> {
  var parties =
    drawn.map(((balance, stock)) => Party { name: "", balance, stock, counted_at: none })
  loop {
    rest = -parties.sum(party => party.balance)
    if rest == 0 { return parties }
    parties.push(carrier(rest.clamp(-max_pallets, max_pallets)))
  }
}

test "the amounts are the model's" (drawn: List<(Balance, Stock?)>) {
  expect amounts(balanced(drawn)) == model_amounts(balanced(drawn))
}

test "the amounts are the model's for every small pool, where fractions often tie" {
  for n in 0..6.pow(4) {
    owed = List.filled_by(4, place => carrier(n / 6.pow(place) % 6))
    total = owed.sum(party => party.balance)
    for stock in 0..=total + 1 {
      parties = owed[..2] + [depot(-total, stock)] + owed[2..]
      expect amounts(parties) == model_amounts(parties)
    }
  }
}
