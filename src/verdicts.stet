// The operator's answers to versions, and how two answers to one version combine.
import ./amounts { Slot }

// The operator's answer to one version. Each Text is its reason for a rejection.
pub type Verdict = accepted | partly_rejected(Map<Slot, Text>) | rejected(Text)

pub fn Verdict.reason_against(self, slot: Slot) -> Text? {
  match self {
    :accepted => none
    :partly_rejected(reasons) => reasons.get(slot)
    :rejected(reason) => reason
  }
}

// A partial rejection adds to another of the same version. Any other verdict replaces the earlier.
pub fn Verdict.after(self, earlier: Verdict?) -> Verdict {
  // An amount that's named twice has the later reason.
  claim if self is :partly_rejected(added) and earlier is some(:partly_rejected(known)) {
    result is :partly_rejected(reasons)
      and every slot: Slot { reasons.get(slot) == (added.get(slot) else known.get(slot)) }
  } else {
    identical(result, self)
  }

  :partly_rejected(added) = self else return self
  some(:partly_rejected(known)) = earlier else return self
  var reasons = copy known
  for slot, reason in added { reasons[slot] = reason }
  :partly_rejected(reasons)
}
