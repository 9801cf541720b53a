// What the agency holds, worked out from the submissions and its notices.
import ./corrections
import ./notice { Rejections }
import ./records { Change, Changes, Identity, Returns }
import ./submission { Header, Submission }

pub data Rejected { change: Change, reason: Text }

pub data Agency {
  held: Returns = Map(),
  latest: Header? = none,                     // the last submission that was answered
  rejected: Map<Identity, Rejected> = Map(),  // from that submission
}

// Returns the agency as it is once it has answered one more submission.
pub fn Agency.answering(take self, sent: Submission, rejections: Rejections) -> Agency {
  // An accepted record takes effect, and a rejected one has none.
  claim if succeeds {
    every identity: Identity {
      before = (old @held).get(identity)
      result.held.get(identity)
        == if rejections.has(identity) {
          before
        } else {
          corrections.after(before, sent.changes.get(identity))
        }
    }
  }

  // The next submission is numbered from this one, and its sheet can give every rejection.
  claim if succeeds { result.latest == sent.header }
  claim if succeeds {
    every identity: Identity {
      result.rejected.get(identity)?.change
          == (if rejections.has(identity) { sent.changes.get(identity) } else { none })
        and (not result.rejected.has(identity)
          or result.rejected[identity].reason == rejections[identity])
    }
  }

  // It only fails if the agency is said to have accepted a record that it couldn't have.
  claim succeeds == every identity, change in sent.changes {
    rejections.has(identity) or corrections.can_accept(old @held, identity, change)
  }

  accepted = sent.changes.filter((identity, _) => not rejections.has(identity))
  var rejected = Map<Identity, Rejected>()
  for identity, change in sent.changes {
    if rejections.get(identity) is some(reason) { rejected[identity] = Rejected { change, reason } }
  }

  Agency { held: corrections.apply(take @held, accepted), latest: sent.header, rejected }
}

// Whichever records of a plan the agency rejects, it can accept the rest, and the next plan for the
// same table is exactly the rejected ones.
pub proof fn only_rejected_records_are_resent(
  agency: Agency,
  wanted: Returns,
  sent: Submission,
  rejections: Rejections,
  identity: Identity,
) {
  require sent.changes == corrections.plan(agency.held, wanted)

  claim corrections.plan(agency.answering(sent, rejections).held, wanted).get(identity)
    == if rejections.has(identity) { sent.changes.get(identity) } else { none }
}

// A rejected original is sent again as an original, even if its figures have changed since.
pub proof fn rejected_original_is_resent_as_original(
  agency: Agency,
  wanted_then: Returns,
  wanted_now: Returns,
  sent: Submission,
  rejections: Rejections,
  identity: Identity,
) {
  require sent.changes == corrections.plan(agency.held, wanted_then)
  require sent.changes.get(identity) is some(:original(_)), rejections.has(identity)
  require wanted_now.has(identity)

  claim corrections.plan(agency.answering(sent, rejections).held, wanted_now).get(identity)
      is some(:original(figures))
    and figures == wanted_now[identity]
}
