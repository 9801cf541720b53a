// Which of the needed records can't be filed until the agency has answered the waiting ones.
import ./agency { Waiting }
import ./records { Account, Change, Changes, Identity, Tin }
import ./submission { Number }

// `waits_for` is one of the submissions that are in this record's way.
pub data Delayed { change: Change, waits_for: Number }

pub type HeldBack = Map<Identity, Delayed>

// Two records are related if they have one of these in common.
type Link = payee(Tin) | account(Tin, Account)

fn links_of(identity: Identity) -> [Link; 2] {
  [:payee(identity.tin), :account(identity.payer, identity.account)]
}

// For each link that hasn't been followed yet, the positions of the needed records that have it.
type Links = Map<Link, List<Int>>

// Returns the needed records that are related to a waiting one, or to another that's held back.
pub fn find(needed: Changes, waiting: Map<Identity, Waiting>) -> HeldBack {
  var found: HeldBack = Map()
  if waiting.is_empty() { return found }

  var links = index_links(needed)
  for identity, record in waiting {
    add_related(edit found, edit links, needed, identity, record.sent_in)
  }

  // `found` is its own queue, and grows as it's read.
  var at = 0
  while at < found.size {
    add_related(edit found, edit links, needed, found.key_at(at), found.value_at(at).waits_for)
    at += 1
  }

  found
}

fn index_links(needed: Changes) -> Links {
  var links: Links = Map()
  for at in 0..needed.size {
    for link in links_of(needed.key_at(at)) { links.get_or_insert(link, []).push(at) }
  }

  links
}

// Each link is followed only once, so even a TIN that every record has takes linear time.
fn add_related(
  edit found: HeldBack,
  edit links: Links,
  needed: Changes,
  identity: Identity,
  waits_for: Number,
) {
  for link in links_of(identity) {
    positions = links.swap_remove(link) else continue
    for at in positions {
      if not found.has(needed.key_at(at)) {
        found[needed.key_at(at)] = Delayed { change: needed.value_at(at), waits_for }
      }
    }
  }
}
