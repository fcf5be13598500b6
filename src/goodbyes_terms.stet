// The terms in which the claims about goodbyes are stated.
part of goodbyes

// What `cut_offs` guarantees. The rules module spells out what that means for callers.
pub spec fn are_all_cut_offs(flow: Flow, checks: [PeriodCheck], cut_offs: [CutOff]) -> Bool {
  periods = checks.map(each => each.period)
  (every each in cut_offs {
    is_unlisted(flow, checks, each.goodbye) and each.is_real(flow, periods)
  })
    and every step: StepId {
      if is_unlisted(flow, checks, step) {
        misses_nobody(flow, periods, step, none) or any each in cut_offs {
          each.goodbye == step and misses_nobody(flow, periods, step, each)
        }
      }
    }
}

pub spec fn is_dead_end_in(checks: [PeriodCheck], step: StepId) -> Bool {
  any each in checks { has_dead_end(each.findings, step) }
}

spec fn has_dead_end(findings: [Finding], step: StepId) -> Bool {
  any found in findings { found.fault is :dead_end and found.step == step }
}

spec fn is_unlisted(flow: Flow, checks: [PeriodCheck], step: StepId) -> Bool {
  step < flow.steps.size and flow.is_goodbye(step) and not is_dead_end_in(checks, step)
}

// Whether it says all that's so of the goodbye in these periods.
spec fn is_exact(flow: Flow, periods: [Period], goodbye: StepId, found: CutOff?) -> Bool {
  opaque

  misses_nobody(flow, periods, goodbye, found)
    and if found is some(each) {
      each.goodbye == goodbye and each.is_real(flow, periods)
    } else {
      true
    }
}

// Whether each caller who is cut off at the goodbye is listed for that period, unless a simpler one
// is listed.
spec fn misses_nobody(flow: Flow, periods: [Period], goodbye: StepId, found: CutOff?) -> Bool {
  every period in periods { misses_nobody_in(flow, period, goodbye, found) }
}

spec fn misses_nobody_in(flow: Flow, period: Period, goodbye: StepId, found: CutOff?) -> Bool {
  every caller: Caller, minute: Minute {
    if period.has(minute) and can_be_unanswered_at(flow, minute, caller.age, goodbye) {
      found is some(each)
        and (each.caller.age < caller.age
          or (each.caller.age == caller.age and each.periods.has(period)))
    }
  }
}

// Whether the example works, and the caller is cut off as each of the listed periods begins.
spec fn CutOff.is_real(self, flow: Flow, periods: [Period]) -> Bool {
  @caller.may_press and @has_true_example(flow) and every period in @periods {
    periods.has(period) and can_be_unanswered_at(flow, period.first, @caller.age, @goodbye)
  }
}

spec fn CutOff.has_true_example(self, flow: Flow) -> Bool {
  @periods.size > 0
    and is_example(flow, @example, @periods[0].first, @goodbye)
    and @example.age() <= min(@caller.age, 60)
    and (@example.age() == 0) == (@caller.age == 0)
}

spec fn is_example(flow: Flow, example: Example, minute: Minute, goodbye: StepId) -> Bool {
  opaque

  example.leads_to(flow, minute, true, goodbye) and twins.ends_unanswered(flow, example)
}
