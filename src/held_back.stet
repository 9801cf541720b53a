// Which of the needed records can't be filed until the agency has answered the waiting ones.
import ./agency { Waiting }
import ./records { AccountKey, Change, Changes, Identity, Tin }
import ./submission { Number }

// A needed record that can't be filed yet. `waits_for` is one of the submissions in its way.
pub data HeldBack { change: Change, waits_for: Number }

// Two records are related if they have one of these in common.
type Link = payee(Tin) | account(AccountKey)

fn links_of(identity: Identity) -> [Link; 2] {
  [:payee(identity.tin), :account(identity.account_key())]
}

// For each link that hasn't been followed yet, the positions of the needed records that have it.
type Links = Map<Link, List<Int>>

// Returns the needed records that are related to a waiting one, or to another that's held back.
pub fn find(needed: Changes, waiting: Map<Identity, Waiting>) -> Map<Identity, HeldBack> {
  claim is_part_of(result, needed) and has_reasons(result, waiting)
  claim every identity, _ in needed { result.has(identity) or is_clear(identity, waiting, result) }
  claim if waiting.is_empty() { result.is_empty() }

  var found = Map<Identity, HeldBack>()
  if waiting.is_empty() { return found }

  var links = index_links(needed)
  for identity, record in waiting {
    invariant is_index_of(links, needed, found)
    invariant is_part_of(found, needed) and has_reasons(found, waiting)
    invariant every done, _ in waiting { _rest.has(done) or is_followed(links, done) }

    add_related(edit found, edit links, needed, identity, record.sent_in)
  }

  // `found` is its own queue, and grows as it's read.
  var at = 0
  while at < found.size {
    invariant 0 <= at <= found.size and is_index_of(links, needed, found)
    invariant is_part_of(found, needed) and has_reasons(found, waiting)
    invariant every done, _ in waiting { is_followed(links, done) }
    invariant every done in 0..at { is_followed(links, found.key_at(done)) }

    add_related(edit found, edit links, needed, found.key_at(at), found.value_at(at).waits_for)
    at += 1
  }

  found
}

fn index_links(needed: Changes) -> Links {
  claim has_only_true_links(result, needed)
  claim every at in 0..needed.size { is_indexed(result, needed, at) }

  var links: Links = Map()
  for at in 0..needed.size {
    invariant has_only_true_links(links, needed)
    invariant every done in 0..at { is_indexed(links, needed, done) }

    for link in links_of(needed.key_at(at)) { links.get_or_insert(link, []).push(at) }
  }

  links
}

fn add_related(
  edit found: Map<Identity, HeldBack>,
  edit links: Links,
  needed: Changes,
  identity: Identity,
  waits_for: Number,
) {
  proved require is_index_of(links, needed, found), is_part_of(found, needed)
  claim is_index_of(links, needed, found) and is_part_of(found, needed)
  claim is_followed(links, identity) and every link, _ in links { (old links).has(link) }
  claim starts_with(found, old found)
  claim every at in (old found).size..found.size {
    are_related(found.key_at(at), identity) and found.value_at(at).waits_for == waits_for
  }

  for link in links_of(identity) { follow(edit found, edit links, needed, link, waits_for) }
}

// Each link is followed only once, so even a TIN that every record has takes linear time.
fn follow(
  edit found: Map<Identity, HeldBack>,
  edit links: Links,
  needed: Changes,
  link: Link,
  waits_for: Number,
) {
  proved require is_index_of(links, needed, found), is_part_of(found, needed)
  claim is_index_of(links, needed, found) and is_part_of(found, needed)
  claim not links.has(link) and every other, _ in links { (old links).has(other) }
  claim starts_with(found, old found)
  claim every at in (old found).size..found.size {
    has_link(found.key_at(at), link) and found.value_at(at).waits_for == waits_for
  }

  positions = links.swap_remove(link) else return
  for done, at in positions {
    invariant every earlier, _ in old found { found.has(earlier) }
    invariant every i in 0..done { found.has(needed.key_at(positions[i])) }

    if not found.has(needed.key_at(at)) {
      found[needed.key_at(at)] = HeldBack { change: needed.value_at(at), waits_for }
    }
  }
}

pub spec fn are_related(one: Identity, other: Identity) -> Bool {
  one.tin == other.tin or (one.payer == other.payer and one.account == other.account)
}

// The identity is related to no record that's waiting or held back.
pub spec fn is_clear(
  identity: Identity,
  waiting: Map<Identity, Waiting>,
  found: Map<Identity, HeldBack>,
) -> Bool {
  (every other, _ in waiting { not are_related(identity, other) })
    and every other, _ in found { not are_related(identity, other) }
}

// Each record is related to a waiting one in the submission that it names, or to one ahead of it
// that names the same submission. So records never hold each other back in a circle.
pub spec fn has_reasons(found: Map<Identity, HeldBack>, waiting: Map<Identity, Waiting>) -> Bool {
  every at in 0..found.size {
    identity = found.key_at(at)
    number = found.value_at(at).waits_for
    (any other, record in waiting { are_related(identity, other) and record.sent_in == number })
      or any ahead in 0..at {
        are_related(identity, found.key_at(ahead)) and found.value_at(ahead).waits_for == number
      }
  }
}

spec fn is_part_of(found: Map<Identity, HeldBack>, needed: Changes) -> Bool {
  every identity, record in found { needed.get(identity) == record.change }
}

spec fn starts_with(found: Map<Identity, HeldBack>, start: Map<Identity, HeldBack>) -> Bool {
  start.size <= found.size and every at in 0..start.size {
    found.key_at(at) == start.key_at(at) and found.value_at(at) == start.value_at(at)
  }
}

spec fn has_link(identity: Identity, link: Link) -> Bool {
  link == :payee(identity.tin) or link == :account(identity.account_key())
}

spec fn is_followed(links: Links, identity: Identity) -> Bool {
  not links.has(:payee(identity.tin)) and not links.has(:account(identity.account_key()))
}

spec fn has_only_true_links(links: Links, needed: Changes) -> Bool {
  every link, positions in links {
    every at in positions { 0 <= at < needed.size and has_link(needed.key_at(at), link) }
  }
}

spec fn is_indexed(links: Links, needed: Changes, at: Int) -> Bool {
  require 0 <= at < needed.size

  identity = needed.key_at(at)
  links.get(:payee(identity.tin)) is some(by_tin)
    and by_tin.has(at)
    and links.get(:account(identity.account_key())) is some(by_account)
    and by_account.has(at)
}

// Each needed record that hasn't been found can still be reached by both of its links.
spec fn is_index_of(links: Links, needed: Changes, found: Map<Identity, HeldBack>) -> Bool {
  has_only_true_links(links, needed) and every at in 0..needed.size {
    found.has(needed.key_at(at)) or is_indexed(links, needed, at)
  }
}
