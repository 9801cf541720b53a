// Canceling a whole payer is rare, and an incomplete table would do it by accident. So whoever runs
// the command has to name each payer that's to be dropped.
import ./records { Returns, Tin }
import ./totals

// Every payer is reported at once, so that the command only has to be mended once.
pub data WrongPayers {
  unnamed: Returns = Map(),  // what the agency holds for the payers that are left out but not named
  with_rows: List<Tin>,      // the payers that are named, though the table has rows for them
}

// Fails if a payer that the table leaves out isn't named, or if one that still has rows is.
pub fn check(held: Returns, wanted: Returns, named: [Tin]) {
  claim succeeds == are_rightly_named(held, wanted, named)

  in_table = payers_in(wanted)
  dropped = Set.of(named)
  unnamed = held.filter(
    (identity, _) => not in_table.has(identity.payer) and not dropped.has(identity.payer)
  )
  with_rows = dropped.intersection(in_table).keys()
  if not unnamed.is_empty() or not with_rows.is_empty() { fail WrongPayers { unnamed, with_rows } }
}

// Before anything is filed no payer can be left out, so this is all that there is to check.
pub fn refuse_with_rows(wanted: Returns, named: [Tin]) {
  claim succeeds == every payer in named { not has_payer(wanted, payer) }

  with_rows = Set.of(named).intersection(payers_in(wanted)).keys()
  if not with_rows.is_empty() { fail WrongPayers { with_rows } }
}

fn payers_in(wanted: Returns) -> Set<Tin> {
  var payers = Set<Tin>()
  for identity, _ in wanted {
    invariant every payer in payers { has_payer(wanted, payer) }
    invariant every done, _ in wanted { _rest.has(done) or payers.has(done.payer) }

    payers.add(identity.payer)
  }

  payers
}

pub fn WrongPayers.messages(self) -> List<Text> {
  payers = totals.of_returns(@unnamed)
  left_out = payers.keys().sorted().map(payer => {
    returns = payers[payer].count.with_noun("return")
    "the table leaves out payer {payer}; to cancel its {returns}, add --drop-payer {payer}"
  })

  left_out
    + @with_rows.sorted().map(payer => "payer {payer} still has rows, so it can't be dropped")
}

pub spec fn has_payer(filed: Returns, payer: Tin) -> Bool {
  any identity, _ in filed { identity.payer == payer }
}

pub spec fn are_rightly_named(held: Returns, wanted: Returns, named: [Tin]) -> Bool {
  (every identity, _ in held {
    has_payer(wanted, identity.payer) or named.has(identity.payer)
  }) and every payer in named { not has_payer(wanted, payer) }
}
