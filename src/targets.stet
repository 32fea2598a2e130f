// The shares of prompt and abandoned calls that a client's contract asks for.
import json { Json }
import ./answering { Verdicts }
import ./hundredths { Hundredths }

pub type Percent = Hundredths where 0 <= it <= 100

pub data Targets { prompt_percent: Percent? = none, abandoned_percent: Percent? = none }

// Each is none if there's no such target, or no call that counts toward a percentage.
pub data TargetsMet { prompt: Bool?, abandoned: Bool? }
pub TargetsMet is Json { writes_null = true }

// It goes by the counts, since a rounded percentage can reach a target that the calls don't.
pub fn TargetsMet.of(targets: Targets?, verdicts: Verdicts) -> TargetsMet {
  (prompt, abandoned) = (i128(verdicts.prompt), i128(verdicts.abandoned))
  counted = prompt + verdicts.late + abandoned
  if counted == 0 { return TargetsMet { prompt: none, abandoned: none } }

  TargetsMet {
    prompt: (targets?.prompt_percent).map(least => 10_000 * prompt >= least.units * counted),
    abandoned: (targets?.abandoned_percent).map(most => 10_000 * abandoned <= most.units * counted),
  }
}
