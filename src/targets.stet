// The shares of prompt and abandoned calls that a client's contract asks for.
import json { Json }
import ./answering { Verdicts }
import ./hundredths { Hundredths }

pub type Percent = Hundredths where 0 <= it <= 100

pub data Targets { prompt_percent: Percent? = none, abandoned_percent: Percent? = none }

// Each is none if there's no such target, or no call that counts toward a percentage.
pub data TargetsMet { prompt: Bool?, abandoned: Bool? }
pub TargetsMet is Json { writes_null = true }

// A target's units are hundredths of a percent.
pub spec fn TargetsMet.is_true_of(self, targets: Targets?, verdicts: Verdicts) -> Bool {
  whole = verdicts.prompt + verdicts.late + verdicts.abandoned
  prompt_is_true = if whole > 0 and targets?.prompt_percent is some(target) {
    @prompt == some(100 * 100 * verdicts.prompt >= target.units * whole)
  } else {
    @prompt is none
  }

  abandoned_is_true = if whole > 0 and targets?.abandoned_percent is some(target) {
    @abandoned == some(100 * 100 * verdicts.abandoned <= target.units * whole)
  } else {
    @abandoned is none
  }

  prompt_is_true and abandoned_is_true
}

// It goes by the counts, since a rounded percentage can reach a target that the calls don't.
pub fn TargetsMet.of(targets: Targets?, verdicts: Verdicts) -> TargetsMet {
  claim result.is_true_of(targets, verdicts)

  // However many calls went well, they can't hide one that breaks a perfect target.
  claim if targets?.prompt_percent == some(100) and verdicts.late + verdicts.abandoned > 0 {
    result.prompt is some(false)
  }

  claim if targets?.abandoned_percent == some(0) and verdicts.abandoned > 0 {
    result.abandoned is some(false)
  }

  (prompt, abandoned) = (i128(verdicts.prompt), i128(verdicts.abandoned))
  base = prompt + verdicts.late + abandoned
  if base == 0 { return TargetsMet { prompt: none, abandoned: none } }

  TargetsMet {
    prompt: (targets?.prompt_percent).map(least => 10_000 * prompt >= least.units * base),
    abandoned: (targets?.abandoned_percent).map(most => 10_000 * abandoned <= most.units * base),
  }
}
