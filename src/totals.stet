// Adds up records for each payer.
import ./layout
import ./records { Changes, Figures, Identity, Returns, Tin }

// The sums are in cents. Ten million of the largest amount wouldn't fit in an Int.
pub data Totals { count: Int = 0, paid: i128 = 0, withheld: i128 = 0 }

pub data Entry { payer: Tin, figures: Figures }

pub fn by_payer(entries: [Entry]) -> Map<Tin, Totals> {
  claim every payer: Tin { are_sums(result.get(payer) else Totals {}, payer, entries) }

  var totals = Map<Tin, Totals>()
  for at, entry in entries {
    invariant every payer: Tin {
      are_sums(totals.get(payer) else Totals {}, payer, entries[..at])
    }

    edit total = totals.get_or_insert(entry.payer, Totals {})
    total.count += 1
    total.paid += entry.figures.paid
    total.withheld += entry.figures.withheld
  }

  totals
}

pub fn of_changes(changes: Changes) -> Map<Tin, Totals> {
  claim every payer: Tin {
    total = result.get(payer) else Totals {}
    own = changes.entry_list().filter(entry => entry.key.payer == payer)
    total.count == own.size
      and total.paid == own.sum(entry => layout.paid_in(entry.value))
      and total.withheld == own.sum(entry => layout.withheld_in(entry.value))
  }

  entries =
    changes.map((identity, change) => Entry { payer: identity.payer, figures: change.figures() })
  proof same_sums(entries, changes.entry_list(), layout.paid_in, layout.withheld_in)
  by_payer(entries)
}

pub fn of_returns(returns: Returns) -> Map<Tin, Totals> {
  claim every payer: Tin {
    total = result.get(payer) else Totals {}
    own = returns.entry_list().filter(entry => entry.key.payer == payer)
    total.count == own.size
      and total.paid == own.sum(entry => entry.value.paid)
      and total.withheld == own.sum(entry => entry.value.withheld)
  }

  entries = returns.map((identity, figures) => Entry { payer: identity.payer, figures })
  proof same_sums(entries, returns.entry_list(), held => held.paid, held => held.withheld)
  by_payer(entries)
}

pub spec fn are_sums(totals: Totals, payer: Tin, entries: [Entry]) -> Bool {
  own = entries.filter(entry => entry.payer == payer)
  totals.count == own.size
    and totals.paid == own.sum(entry => entry.figures.paid)
    and totals.withheld == own.sum(entry => entry.figures.withheld)
}

// Entries that were made from a Map's pairs have the same sums as the pairs, for each payer.
proof fn same_sums<V>(
  entries: [Entry],
  pairs: [MapEntry<Identity, V>],
  paid: fn(V) -> Int,
  withheld: fn(V) -> Int,
) {
  require entries.size == pairs.size
  require every i, entry in entries {
    entry.payer == pairs[i].key.payer
      and entry.figures.paid == paid(pairs[i].value)
      and entry.figures.withheld == withheld(pairs[i].value)
  }

  claim every payer: Tin {
    own = entries.filter(entry => entry.payer == payer)
    own_pairs = pairs.filter(pair => pair.key.payer == payer)
    own.size == own_pairs.size
      and own.sum(entry => entry.figures.paid) == own_pairs.sum(pair => paid(pair.value))
      and own.sum(entry => entry.figures.withheld) == own_pairs.sum(pair => withheld(pair.value))
  }

  if entries.size > 0 {
    same_sums(entries[..entries.size - 1], pairs[..pairs.size - 1], paid, withheld)
  }
}

test "each payer has its own totals" {
  totals = by_payer([
    Entry { payer: "110000001", figures: Figures { paid: 100, withheld: 1 } },
    Entry { payer: "110000002", figures: Figures { paid: 7, withheld: 0 } },
    Entry { payer: "110000001", figures: Figures { paid: 250, withheld: 2 } },
  ])
  expect totals.values()
    == [Totals { count: 2, paid: 350, withheld: 3 }, Totals { count: 1, paid: 7 }]
}
