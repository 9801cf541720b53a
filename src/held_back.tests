import ./samples { ann, ann_married, bob, eve, figures, payee }

fn canceling(identities: [Identity]) -> Changes {
  Map.of(identities, identity => (identity, Change.canceled))
}

fn waiting_in(sent: [(Identity, Number)]) -> Map<Identity, Waiting> {
  Map.of(
    sent,
    ((identity, sent_in)) => (identity, Waiting { change: :original(figures(1)), sent_in }),
  )
}

test "a record waits for its own identity, its TIN under any payer, or its payer's account" {
  related = each(
    ann(),
    ann_married(),
    payee("Z9", ann().tin, "OTHER", payer: "110000009"),
    payee("A1", "200000009", "OTHER"),
  )
  expect find(canceling([bob(), related]), waiting_in([(ann(), 2)]))
    == Map.of_pairs([(related, HeldBack { change: :canceled, waits_for: 2 })])
}

test "the same name, or the same account under another payer, holds nothing back" {
  other =
    each(payee("Z9", "200000009", "ANN LEE"), payee("A1", "200000009", "OTHER", payer: "110000009"))
  expect find(canceling([other]), waiting_in([(ann(), 2)])).is_empty()
}

test "a chain of related records is held back to its end, whatever its order" {
  chain: List<Identity> = [
    payee("A5", ann().tin, "ANN LEE"),
    payee("A5", "300000009", "LEE DESIGN"),
    payee("A6", "300000009", "LEE DESIGN"),
    payee("A6", "300000010", "LEE AND SON"),
  ]
  needed = canceling(each(chain, chain.reversed()) + [bob()])
  found = find(needed, waiting_in([(eve(), 2), (ann(), 3)]))
  expect found
    == Map.of(chain, identity => (identity, HeldBack { change: :canceled, waits_for: 3 }))
}

// There are few values of each kind, so that records are often related.
type Pick = Int where 0 <= it <= 3
data Sample { is_second_payer: Bool, account: Pick, tin: Pick }

fn identity_of(sample: Sample) -> Identity {
  payer: Tin = if sample.is_second_payer { "110000002" } else { "110000001" }
  payee("A{sample.account}", "20000000{sample.tin}", "PAYEE", payer)
}

// Holds back each needed record that has the TIN, or the payer and account, of one that's waiting
// or held back, until there are no more.
fn model_held_back(needed: [Identity], waiting: [Identity]) -> Set<Identity> {
  var held = Set<Identity>()
  for _ in needed {
    in_the_way = waiting + held.keys()
    held.extend(needed.filter(one => in_the_way.any(other => {
      one.tin == other.tin or (one.payer == other.payer and one.account == other.account)
    })))
  }

  held
}

test "what's held back agrees with a plain model" (samples: List<Sample>, sent: List<Sample>) {
  needed = samples.map(identity_of)
  out = sent.first_items(3).map(identity_of)
  waiting =
    waiting_in(out.map(identity => (identity, if identity.tin == "200000000" { 1 } else { 2 })))
  found = find(canceling(needed), waiting)
  expect Set.of(found.keys()) == model_held_back(needed, out)
  for identity, held_back in found {
    named = waiting.filter((_, record) => record.sent_in == held_back.waits_for).keys()
    expect model_held_back(needed, named).has(identity)
  }
}
