// Reads that aren't covered.
import ./bounds { Fault }
import ./code { Position, Site }
import ./linear { Constant, Linear }
import ./summary { NeedId }

pub data Finding {
  function: Size,
  step: Size,
  site: Site,  // a read, or a call of a helper
  fault: Fault,
  shortfall: Constant,  // how far below zero the margin may be
  is_sized_by_record: Bool,
  cause: Cause? = none,           // for a call, the read that it leads to
  callee_margin: Linear? = none,  // for a call, the need that it doesn't meet
  caller: Position? = none,       // for a read in a helper, a call that doesn't cover it
  is_accepted: Bool = false,      // by a comment on its read, or on a call on the way there

  // `&&` or `||` may spare a record these bytes. The step is in a part, or a call in one leads to
  // it or moves its slice on.
  is_skippable: Bool = false,
}

// The read behind a need or a finding, as it was first found.
pub data Cause { site: Site, is_skippable: Bool }

pub fn Finding.first_cause(self) -> Cause {
  @cause else Cause { site: @site, is_skippable: @is_skippable }
}

// What a finding asks for, and where. Two that differ in this can't stand for each other, since the
// report and its checks have to have both.
pub data Subject {
  function: Size,
  step: Size,
  fault: Fault,
  callee_margin: Linear?,
  is_accepted: Bool,
}

pub fn Finding.subject(self) -> Subject {
  Subject {
    function: @function,
    step: @step,
    fault: @fault,
    callee_margin: @callee_margin,
    is_accepted: @is_accepted,
  }
}

// A demand that one path doesn't meet. It's only reported if the callers don't meet it either.
pub data Gap {
  finding: Finding,
  margin: Linear,
  facts: List<Linear>,
  culprit: Finding? = none,         // as in summary.Need
  callee_needs: List<NeedId> = [],  // for a call, the needs that it stands for
  is_capped: Bool = false,          // It may rest on a `min` that no caller can work out.
}

// Why the paths after a step may need different amounts for one read. A check at the helper's call
// would have to ask for the most of them, so such a read is checked in the helper.
pub type Unevenness =
  // In `_ = isValid() && r.skip(4); _ = r.buf[0]`, the last read only needs 5 bytes if nothing is
  // skipped.
  | skippable_write

  // The step is a `min` that no caller can work out.
  | unseen_cap

// Marks the gaps after a step that its paths need different amounts for.
pub fn mark_uneven(edit gaps: List<Gap>, step: Size, cause: Unevenness) {
  var margins = Map<Subject, Set<Linear>>()
  for gap in gaps {
    if gap.finding.step > step {
      margins.get_or_insert(gap.finding.subject(), Set()).add(gap.margin)
    }
  }

  for edit gap in gaps {
    if not (margins.get(gap.finding.subject()) is some(own) and own.size > 1) { continue }
    match cause {
      :skippable_write => gap.mark_skippable()
      :unseen_cap => gap.is_capped = true
    }
  }
}

pub fn Gap.reported(self) -> Finding {
  culprit = @culprit else return @finding
  Finding {
    ..culprit,
    shortfall: min(culprit.shortfall, @finding.shortfall),
    caller: @finding.site.position,
    is_accepted: @finding.is_accepted,
  }
}

pub fn Gap.mark_skippable(edit self) {
  @finding.is_skippable = true
  if edit @culprit is some(culprit) { culprit.is_skippable = true }
}

// Returns the finding to report, of those for one read.
pub fn worst_of(findings: [Finding]) -> Finding {
  worst = findings.max_by(finding => (finding.fault is :runs_past, finding.shortfall))
  worst else panic("a reported read has a finding")
}
