// A plain model of which records are needed, which are held back, and what the agency does with
// them. It calls none of the program's code. A set of returns maps each one's identity columns to
// its amount columns.
import ./columns { account_of, amounts_of, identity_of, letter_of, name_of, payer_of, tin_of }

pub data Sent { record: Text, number: Int }
pub data Rejection { record: Text, reason: Text, number: Int }

// Returns the records that turn one set of returns into another, in filing order.
pub fn needed_records(held: Map<Text, Text>, wanted: Map<Text, Text>) -> List<Text> {
  var needed = List<Text>()
  for identity, amounts in wanted {
    if not held.has(identity) {
      needed.push("O{identity}{amounts}")
    } else if held[identity] != amounts {
      needed.push("A{identity}{amounts}")
    }
  }

  for identity, _ in held {
    if not wanted.has(identity) { needed.push("C{identity}{"0".repeat(24)}") }
  }

  needed.sorted_by(record => filing_order(record))
}

pub fn filing_order(record: Str) -> (Str, Str, Bool, Str, Str) {
  who = identity_of(record)
  (payer_of(who), account_of(who), letter_of(record) != 'C', tin_of(who), name_of(who))
}

// Returns the needed records that are related to a waiting one, or to another that's held back.
pub fn hold_back(needed: [Text], waiting: [Sent]) -> List<Text> {
  var held_back = List<Text>()
  for _ in needed {
    in_the_way = waiting.map(sent => copy sent.record) + held_back
    held_back = needed.filter(
      one => in_the_way.any(other => are_related(identity_of(one), identity_of(other)))
    )
  }

  held_back
}

fn are_related(one: Str, other: Str) -> Bool {
  tin_of(one) == tin_of(other) or share_an_account(one, other)
}

pub fn share_an_account(one: Str, other: Str) -> Bool {
  payer_of(one) == payer_of(other) and account_of(one) == account_of(other)
}

// Returns what the agency would hold after accepting these records, which it has to be able to.
pub fn accepting(take held: Map<Text, Text>, records: [Text]) -> Map<Text, Text> {
  for record in records {
    identity = identity_of(record)
    expect held.has(identity) == (letter_of(record) != 'O')
    if letter_of(record) == 'C' {
      _ = held.swap_remove(identity)
    } else {
      held[identity] = amounts_of(record)
    }
  }

  held
}
