// Where an answer came from, and what it's worth.
import ./digest { Digest }
import ./inputs { Basis, Look }
import ./job { Mode, Name, Quality }

pub data Grade {
  mode: Name,
  quality: Quality,
  is_stopped_early: Bool = false,
  basis: Basis = Basis {},
  digest: Digest,
}

// job.json may have changed since, and qualities from two versions of it can't be compared. So the
// answer is worth what `modes` says, and the quality in its name only counts if that has gone.
pub fn Grade.worth_today(self, modes: [Mode]) -> Quality {
  mode = modes.first_where(other => other.name == @mode) else return @quality
  if not @is_stopped_early { return mode.quality }
  min(mode.stopped_quality else @quality, max(mode.quality - 1, 1))
}

// A stale answer counts as none.
pub fn if_current(answer: Grade?, look: Look) -> Grade? {
  claim result == if answer is some(grade) and look.confirms(grade.basis) { answer } else { none }

  if look.matches((try answer).basis) { answer } else { none }
}

// Whether this answer keeps its place when other routes are offered.
pub fn Grade.holds_against(self, rival: Grade, look: Look) -> Bool {
  if look.matches(@basis) {
    return @quality >= rival.quality or not look.matches(rival.basis)
  }

  // Stopped routes may be worse than the answer that their mode set out to improve on. A change
  // that has made both stale doesn't make them any better.
  rival.is_stopped_early and @quality >= rival.quality and look.finds_alike(@basis, rival.basis)
}
