// The rules in NOTES.md, proved of whatever `check` returns. None of this runs.
import ./check { PeriodCheck, is_full_check, passes }
import ./flow { Flow }
import ./week { Minute }

// If a file passes, then at any minute, a caller who presses nothing and whom nobody answers gets
// to an approved fallback.
pub proof fn silent_caller_is_helped(flow: Flow, checks: [PeriodCheck], minute: Minute) {
  require is_full_check(flow, checks), passes(checks)
  claim flow.is_approved_fallback(flow.after_silence(minute, flow.steps.size))

  if checks.first_where(each => each.period.has(minute)) is some(each) {
    silence_goes_alike(flow, minute, each.period.first, flow.steps.size)
  }
}

proof fn silence_goes_alike(flow: Flow, one: Minute, other: Minute, count: Int) {
  require flow.routes_alike(one, other)
  claim flow.after_silence(one, count) == flow.after_silence(other, count)
}
