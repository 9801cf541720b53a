// Which records bring the agency into agreement with the client, and what the agency does with
// the records that it accepts.
import ./records { Change, Changes, Figures, Identity, Returns }

// The agency couldn't have accepted the record for this identity.
pub data Conflict { identity: Identity }

// Returns the records that turn what the agency holds into what the client wants.
pub fn plan(held: Returns, wanted: Returns) -> Changes {
  claim every identity: Identity {
    result.get(identity) == needed(held.get(identity), wanted.get(identity))
  }

  var changes = Map<Identity, Change>()
  for identity, figures in wanted {
    invariant every other: Identity {
      is_done = wanted.has(other) and not _rest.has(other)
      changes.get(other) == if is_done { needed(held.get(other), wanted.get(other)) } else { none }
    }

    match held.get(identity) {
      none => changes[identity] = :original(figures)
      some(filed) => if filed != figures { changes[identity] = :amended(figures) }
    }
  }

  for identity, _ in held {
    invariant every other: Identity {
      is_done = wanted.has(other) or not _rest.has(other)
      changes.get(other) == if is_done { needed(held.get(other), wanted.get(other)) } else { none }
    }

    if not wanted.has(identity) { changes[identity] = :canceled }
  }

  changes
}

pub spec fn needed(held: Figures?, wanted: Figures?) -> Change? {
  if held == wanted { return none }
  figures = wanted else return :canceled
  if held is none { :original(figures) } else { :amended(figures) }
}

// An original is for a return that the agency doesn't hold, and the others are for one that it
// does.
pub fn can_accept(held: Returns, identity: Identity, change: Change) -> Bool {
  claim result == ((change is :original(_)) != held.has(identity))

  match change {
    :original(_) => not held.has(identity)
    :amended(_) | :canceled => held.has(identity)
  }
}

// Returns what the agency holds once it has accepted these records.
pub fn apply(take held: Returns, accepted: Changes) -> Returns {
  claim succeeds == every identity, change in accepted { can_accept(old held, identity, change) }
  claim if succeeds {
    every identity: Identity {
      result.get(identity) == after((old held).get(identity), accepted.get(identity))
    }
  }

  for identity, change in accepted {
    if not can_accept(held, identity, change) { fail Conflict { identity } }
  }

  for identity, change in accepted { accept(edit held, identity, change) }

  held
}

pub fn accept(edit held: Returns, identity: Identity, change: Change) {
  match change {
    :original(figures) | :amended(figures) => held[identity] = figures
    :canceled => _ = held.swap_remove(identity)
  }
}

pub spec fn after(held: Figures?, accepted: Change?) -> Figures? {
  match accepted {
    none => held
    some(:original(figures)) | some(:amended(figures)) => figures
    some(:canceled) => none
  }
}

// Applying the plan's records, in any order, gives exactly the client's figures.
pub proof fn plan_gives_the_clients_figures(held: Returns, wanted: Returns, changes: Changes) {
  require changes == plan(held, wanted)

  claim apply(held, changes) == wanted
}

// A payee that the agency already has right is never filed.
pub proof fn unchanged_is_never_filed(held: Returns, wanted: Returns, identity: Identity) {
  require held.get(identity) == wanted.get(identity)

  claim not plan(held, wanted).has(identity)
}
