import unicode

const noon = Moment.from_seconds(43_200)

test "a full pool takes no more parties" {
  var pool = Ledger {}
  for id in 1..max_parties {
    pool.parties[id] = Party { name: "{id}", stock: none, counted_at: none }
  }

  pool.add_party("last", none)
  expect pool.add_party("one too many", none) fails error.Error { status: 409, .. }
}

test "a retired party still counts toward a full pool" {
  var pool = Ledger {}
  for id in 1..=max_parties {
    pool.parties[id] = Party { name: "{id}", stock: none, counted_at: none, retired: true }
  }

  expect pool.add_party("one too many", none) fails error.Error { status: 409, .. }
}

test "a count is dated after a transfer that got the lock first, though it read the clock first" {
  var pool = Ledger {}
  pool.parties[1] = Party { name: "Leeds", stock: 10, counted_at: noon }
  pool.parties[2] = Party { name: "Swift", stock: none, counted_at: none }

  new = NewTransfer { from_id: 1, to_id: 2, pallets: 1 }
  transfer = pool.revise(noon + 2s, stored => stored.record(new))
  pool.revise(noon + each(1s, 2s), stored => stored.count_yard(1, 1_000))
  expect transfer.exchanged_at == noon + 2s and pool.parties[1].counted_at == noon + 2s + 1us
}

test "an exchange at the very time of a count comes after it" {
  depot = Party { name: "Leeds", stock: 10, counted_at: noon }
  expect depot.after_receiving(-10, noon).stock == 0
  expect depot.after_receiving(-10, noon - 1us).stock == 10
}

test "a balance stops at its limit" {
  carrier = Party { name: "Swift", balance: max_pallets - 1, stock: none, counted_at: none }
  expect carrier.after_receiving(-1, noon).balance == max_pallets
  expect carrier.after_receiving(-2, noon) fails error.Error { status: 409, .. }
}

// Whether a request could add a party of this name to a pool that has the other.
fn can_share_a_pool(name: Str, other: Str) -> Bool {
  var pool = Ledger {}
  pool.add_party(other, none)
  pool.add_party(names.Name.of(name) else return false, none) catch _ { return false }
  true
}

test "no character that leaves no mark makes a new name, and every letter does" {
  set_time_limit(120s)
  for code in 0..0x11_0000 {
    char = Char.of(u32(code)) else continue
    if char.is_space()
        or unicode.is_default_ignorable(char)
        or code is 0..=0x1f | 0x7f..=0x9f | 0x2800 {
      for name in ["{char}", "{char}York Hub", "York{char} Hub", "York Hub{char}"] {
        expect not can_share_a_pool(name, "York Hub")
      }
    } else if unicode.is_letter(char) {
      expect can_share_a_pool("York Hub{char}", "York Hub")
    }
  }
}

test "no letter makes a new name in another case, or with its accents typed apart" {
  set_time_limit(120s)
  for code in 0..0x11_0000 {
    char = Char.of(u32(code)) else continue
    forms: List<Text> = [
      "{unicode.lower_char(char)}",
      "{unicode.upper_char(char)}",
      "{unicode.title_char(char)}",
      unicode.lower("{char}"),
      unicode.upper("{char}"),
      unicode.nfd("{char}"),
    ]

    for other in forms {
      if other != "{char}" { expect not can_share_a_pool("X{char}x", "X{other}x") }
    }
  }
}

// The ways to write each letter, or a gap. Those in a row count as the same, and no others do.
const spellings: List<List<Text>> = [
  ["i", "I", "ı", "İ", "i\u{307}", "I\u{307}", "İ\u{307}", "i\u{200b}\u{307}"],
  ["í", "Í", "ı\u{301}", "İ\u{301}"],
  ["ị", "Ị", "ı\u{323}", "İ\u{323}", "I\u{323}\u{307}"],
  ["î", "Î"],
  ["s", "S"],
  ["ş", "Ş", "s\u{327}"],
  ["z", "Z"],
  ["ż", "Ż", "z\u{307}"],
  [" ", "\u{a0}", "\u{2800}", " \u{2800}\u{2800}", "\u{2800}\u{200b} "],
]

test "two names count as the same just if their letters do, however those are written" {
  for row, ways in spellings {
    for other_row, other_ways in spellings {
      for one in ways {
        for other in other_ways {
          expect can_share_a_pool("Ki{one}k", "kı{other}K") == (row != other_row)
        }
      }
    }
  }
}
