// Adds up records for each payer.
import ./records { Figures, Record, Returns, Tin }

// The sums are in cents. Ten million of the largest amount wouldn't fit in an Int.
pub data Totals { count: Int = 0, paid: i128 = 0, withheld: i128 = 0 }

pub data Entry { payer: Tin, figures: Figures }

pub fn by_payer(entries: [Entry]) -> Map<Tin, Totals> {
  claim every payer: Tin { are_sums(result.get(payer) else Totals {}, payer, entries) }

  var totals = Map<Tin, Totals>()
  for at, entry in entries {
    invariant every payer: Tin {
      are_sums(totals.get(payer) else Totals {}, payer, entries[..at])
    }

    edit total = totals.get_or_insert(entry.payer, Totals {})
    total.count += 1
    total.paid += entry.figures.paid
    total.withheld += entry.figures.withheld
  }

  totals
}

pub fn of_records(filed: [Record]) -> Map<Tin, Totals> {
  by_payer(filed.map(record => Entry {
    payer: record.identity.payer,
    figures: record.change.figures(),
  }))
}

pub fn of_returns(returns: Returns) -> Map<Tin, Totals> {
  by_payer(returns.map((identity, figures) => Entry { payer: identity.payer, figures }))
}

pub spec fn are_sums(totals: Totals, payer: Tin, entries: [Entry]) -> Bool {
  own = entries.filter(entry => entry.payer == payer)
  totals.count == own.size
    and totals.paid == own.sum(entry => entry.figures.paid)
    and totals.withheld == own.sum(entry => entry.figures.withheld)
}

test "each payer has its own totals" {
  totals = by_payer([
    Entry { payer: "110000001", figures: Figures { paid: 100, withheld: 1 } },
    Entry { payer: "110000002", figures: Figures { paid: 7, withheld: 0 } },
    Entry { payer: "110000001", figures: Figures { paid: 250, withheld: 2 } },
  ])
  expect totals.values()
    == [Totals { count: 2, paid: 350, withheld: 3 }, Totals { count: 1, paid: 7 }]
}
