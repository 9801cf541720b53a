// Canceling a whole payer is rare, and an incomplete table would do it by accident. So whoever runs
// the command has to name each payer that's to be dropped.
import ./records { Returns, Tin }

// Every payer is reported at once, so that the command only has to be mended once.
pub data WrongPayers {
  unnamed: Map<Tin, Int>,  // left out of the table but not named, with the number of returns held
  with_rows: List<Tin>,    // named, though the table has rows for them
}

// Fails if a payer that the table leaves out isn't named, or if one that still has rows is.
pub fn check(held: Returns, wanted: Returns, named: [Tin]) {
  var in_table = Set<Tin>()
  for identity, _ in wanted { in_table.add(identity.payer) }

  dropped = Set.of(named)
  var unnamed = Map<Tin, Int>()
  for identity, _ in held {
    payer = identity.payer
    if not in_table.has(payer) and not dropped.has(payer) { unnamed.increment(payer) }
  }

  with_rows = dropped.keys().filter(payer => in_table.has(payer))
  if not unnamed.is_empty() or not with_rows.is_empty() { fail WrongPayers { unnamed, with_rows } }
}

pub fn WrongPayers.messages(self) -> List<Text> {
  left_out = @unnamed.keys().sorted().map(payer => {
    returns = @unnamed[payer].with_noun("return")
    "the table leaves out payer {payer}; to cancel its {returns}, add --drop-payer {payer}"
  })

  left_out
    + @with_rows.sorted().map(payer => "payer {payer} still has rows, so it can't be dropped")
}
