// What the agency holds, worked out from the submissions and its notices.
import ./corrections { Conflict }
import ./notice { Verdicts }
import ./records { Change, Figures, Identity, Returns }
import ./submission { Header, Number, Submission }

pub data Rejected { change: Change, reason: Text, sent_in: Number }

// A record that was sent in this submission, and has no verdict yet.
pub data Waiting { change: Change, sent_in: Number }

pub data Agency {
  held: Returns = Map(),                      // by the accepted records alone
  latest: Header? = none,                     // the last submission that was sent
  rejected: Map<Identity, Rejected> = Map(),  // each one that's the latest for its identity
  waiting: Map<Identity, Waiting> = Map(),    // from any submission
  record_counts: Map<Number, Int> = Map(),    // how many were sent in each submission
}

// A record was sent for an identity that's waiting in an earlier submission. That's never done, so
// the earlier verdict has been lost.
pub data LostNotice { identity: Identity, sent_in: Number }

// Returns the agency as it is once it has one more submission, and has given these verdicts on it.
pub fn Agency.answering(take self, sent: Submission, verdicts: Verdicts) -> Agency {
  // An accepted record takes effect, and a rejected or waiting one has none.
  claim if succeeds {
    every identity: Identity {
      before = (old @held).get(identity)
      result.held.get(identity)
        == if verdicts.get(identity) is some(:accepted) {
          corrections.after(before, sent.changes.get(identity))
        } else {
          before
        }
    }
  }

  // A record with no verdict is waiting, and so is each one that was waiting already.
  claim if succeeds {
    every identity: Identity {
      if sent.changes.get(identity) is some(change) and not verdicts.has(identity) {
        result.waiting.get(identity) == Waiting { change, sent_in: sent.header.number }
      } else {
        result.waiting.get(identity) == (old @waiting).get(identity)
      }
    }
  }

  // The next submission is numbered from this one, and its sheet can give every rejection.
  claim if succeeds { result.latest == sent.header }
  claim if succeeds {
    every identity: Identity {
      if not sent.changes.has(identity) {
        result.rejected.get(identity) == (old @rejected).get(identity)
      } else if verdicts.get(identity) is some(:rejected(reason)) {
        result.rejected.get(identity)
          == Rejected { change: sent.changes[identity], reason, sent_in: sent.header.number }
      } else {
        not result.rejected.has(identity)
      }
    }
  }

  claim if succeeds {
    every number: Number {
      result.record_counts.get(number)
        == if number == sent.header.number {
          some(sent.changes.size)
        } else {
          (old @record_counts).get(number)
        }
    }
  }

  claim if succeeds and (old self).can_accept_waiting() { result.can_accept_waiting() }

  // It only fails if a notice was lost, or if the agency couldn't accept a record that it hasn't
  // rejected.
  claim succeeds == every identity, change in sent.changes {
    not (old @waiting).has(identity)
      and (verdicts.get(identity) is some(:rejected(_))
        or corrections.can_accept(old @held, identity, change))
  }

  var rejected = take @rejected, waiting = take @waiting
  for identity, _ in sent.changes {
    invariant every other: Identity {
      if sent.changes.has(other) and not _rest.has(other) {
        not waiting.has(other) and not rejected.has(other)
      } else {
        rejected.get(other) == (old @rejected).get(other)
      }
    }

    if waiting.get(identity) is some(earlier) {
      fail LostNotice { identity, sent_in: earlier.sent_in }
    }

    // A removal reorders the map, so these come first, to keep the new rejections in order.
    rejected.swap_remove(identity)
  }

  sent_in = sent.header.number
  var accepted = Map<Identity, Change>()
  for identity, change in sent.changes {
    invariant every other: Identity {
      is_done = sent.changes.has(other) and not _rest.has(other)
      is_accepted = is_done and verdicts.get(other) is some(:accepted)
      accepted.get(other) == if is_accepted { sent.changes.get(other) } else { none }
    }

    invariant every other: Identity {
      if not sent.changes.has(other) {
        rejected.get(other) == (old @rejected).get(other)
      } else if not _rest.has(other) and verdicts.get(other) is some(:rejected(reason)) {
        rejected.get(other) == Rejected { change: sent.changes[other], reason, sent_in }
      } else {
        not rejected.has(other)
      }
    }

    match verdicts.get(identity) {
      some(:accepted) => accepted[identity] = change
      some(:rejected(reason)) => rejected[identity] = Rejected { change, reason, sent_in }
      none => {
        if not corrections.can_accept(@held, identity, change) { fail Conflict { identity } }
        waiting[identity] = Waiting { change, sent_in }
      }
    }
  }

  var record_counts = take @record_counts
  record_counts[sent_in] = sent.changes.size
  held = corrections.apply(take @held, accepted)
  Agency { held, latest: sent.header, rejected, waiting, record_counts }
}

pub spec fn Agency.can_accept_waiting(self) -> Bool {
  every identity, waiting in @waiting { (waiting.change is :original(_)) != @held.has(identity) }
}

// Returns what the agency will hold if it accepts every waiting record.
pub fn Agency.expected(self) -> Returns {
  claim every identity: Identity { result.get(identity) == @expects(identity) }

  var expected = copy @held
  for identity, waiting in @waiting { corrections.accept(edit expected, identity, waiting.change) }

  expected
}

pub spec fn Agency.expects(self, identity: Identity) -> Figures? {
  corrections.after(@held.get(identity), @waiting.get(identity)?.change)
}

// Whichever records of a plan the agency rejects, it can accept the rest, and the next plan for the
// same table is exactly the rejected ones.
pub proof fn only_rejected_records_are_resent(
  agency: Agency,
  wanted: Returns,
  sent: Submission,
  verdicts: Verdicts,
  identity: Identity,
) {
  require sent.changes == corrections.plan(agency.held, wanted)
  require agency.waiting.is_empty(), every answered, _ in sent.changes { verdicts.has(answered) }

  claim corrections.plan(agency.answering(sent, verdicts).held, wanted).get(identity)
    == if verdicts.get(identity) is some(:rejected(_)) { sent.changes.get(identity) } else { none }
}

// A rejected original is sent again as an original, even if its figures have changed since.
pub proof fn rejected_original_is_resent_as_original(
  agency: Agency,
  wanted_then: Returns,
  wanted_now: Returns,
  sent: Submission,
  verdicts: Verdicts,
  identity: Identity,
) {
  require sent.changes == corrections.plan(agency.held, wanted_then), agency.waiting.is_empty()
  require sent.changes.get(identity) is some(:original(_))
  require verdicts.get(identity) is some(:rejected(_)), wanted_now.has(identity)

  claim corrections.plan(agency.answering(sent, verdicts).held, wanted_now).get(identity)
      is some(:original(figures))
    and figures == wanted_now[identity]
}
