// A client's rules for judging how quickly its calls were answered.
import json { Json }
import ./call { Call }
import ./targets { Targets }

// Up to a week.
pub type Seconds = Int where 0 <= it <= 604_800

pub type ShortHangUpRule = excluded | abandoned | prompt
pub data ShortHangUps { under_seconds: Seconds, count_as: ShortHangUpRule }

pub data Deadline { within_seconds: Seconds }
pub type CallbackRule = excluded | abandoned | prompt_if_returned(Deadline)
pub CallbackRule is Json { tag = :member("count_as") }

pub type OutsideRule = late | abandoned | excluded
pub data SentOutside { count_as: OutsideRule }

pub data Rules is Json {
  prompt_within_seconds: Seconds,
  short_hang_ups: ShortHangUps,
  callbacks: CallbackRule,
  sent_outside: SentOutside = SentOutside { count_as: :late },
  targets: Targets? = none,
}

// Only the first three count toward a percentage. A call is pending while it may still be prompt.
pub type Verdict = prompt | late | abandoned | excluded | pending

pub fn Rules.is_short_hang_up(self, call: Call) -> Bool {
  call.outcome is :abandoned(at) and at - call.arrived() < 1s * @short_hang_ups.under_seconds
}

pub fn Rules.judge(self, call: Call, now: Moment) -> Verdict {
  spec prompt_until = call.arrived().micros() + @prompt_within_seconds * 1_000_000
  spec short_until = call.arrived().micros() + @short_hang_ups.under_seconds * 1_000_000

  claim if call.outcome is :answered(at) {
    result == if at.micros() <= prompt_until { :prompt } else { :late }
  }

  claim if call.outcome is :abandoned(at) {
    if at.micros() >= short_until {
      result is :abandoned
    } else {
      result.name == @short_hang_ups.count_as.name
    }
  }

  claim if call.outcome is :callback(asked, returned) {
    match @callbacks {
      :excluded => result is :excluded
      :abandoned => result is :abandoned
      :prompt_if_returned(deadline) => {
        if (returned else now) - asked > 1s * deadline.within_seconds {
          result is :late
        } else if returned is none {
          result is :pending
        } else {
          result is :prompt
        }
      }
    }
  }

  claim if call.outcome is :sent_outside { result.name == @sent_outside.count_as.name }

  // Callers who are stuck in a queue can't make the figures look good.
  claim if call.outcome is :waiting {
    result
      == if now.micros() > prompt_until and now.micros() >= short_until { :late } else { :pending }
  }

  // A caller who never spoke to an agent can be prompt only as a very short hang-up.
  claim if result is :prompt {
    call.outcome is :answered(_) | :callback(_, some(_))
      or call.outcome is :abandoned(at) and at.micros() < short_until
  }

  prompt_within = 1s * @prompt_within_seconds
  match call.outcome {
    :answered(at) => if at - call.arrived() <= prompt_within { :prompt } else { :late }
    :abandoned(_) if @is_short_hang_up(call) => @short_hang_ups.count_as.verdict()
    :abandoned(_) => :abandoned
    :callback(asked, returned) => @callbacks.verdict(asked, returned, now)
    :sent_outside => @sent_outside.count_as.verdict()
    :waiting => {
      waited = now - call.arrived()
      may_be_short = waited < 1s * @short_hang_ups.under_seconds
      if waited <= prompt_within or may_be_short { :pending } else { :late }
    }
  }
}

table ShortHangUpRule.verdict(self) -> Verdict {
  :excluded  => :excluded
  :abandoned => :abandoned
  :prompt    => :prompt
}

table OutsideRule.verdict(self) -> Verdict {
  :late      => :late
  :abandoned => :abandoned
  :excluded  => :excluded
}

fn CallbackRule.verdict(self, asked: Moment, returned: Moment?, now: Moment) -> Verdict {
  match self {
    :excluded => :excluded
    :abandoned => :abandoned
    :prompt_if_returned(deadline) => {
      within = 1s * deadline.within_seconds
      at = returned else return if now - asked <= within { :pending } else { :late }
      if at - asked <= within { :prompt } else { :late }
    }
  }
}
