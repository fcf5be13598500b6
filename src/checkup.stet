// Puts a routing through the four checks, and decides whether it passes.
import ./faults { PeriodCheck }
import ./flow { Flow }
import ./goodbyes { CutOff }
import ./tokens { Place }
import ./unused
import ./waits { WaitCheck }

pub data Checkup {
  by_period: List<PeriodCheck>,  // dead ends and loops
  cut_offs: List<CutOff>,        // goodbyes that follow an unanswered ring or a silence
  timing: WaitCheck?,            // none if there's nothing to say about waits
  unused_hours: List<Place>,
}

pub fn Checkup.new(flow: Flow) -> Checkup {
  claim result.is_right(flow) and faults.is_ready_to_report(flow, result.by_period)
  claim result.unused_hours == unused.find(flow)

  by_period = faults.check(flow)

  // A goodbye that's a dead end gets no warning.
  cut_offs = goodbyes.cut_offs(flow, by_period)

  // With no limit, only a routing that would otherwise pass is timed.
  timing = waits.check(flow, faults.passes(by_period))
  Checkup { by_period, cut_offs, timing, unused_hours: unused.find(flow) }
}

// The other two checks only give warnings.
pub fn Checkup.passes(self) -> Bool { faults.passes(@by_period) and waits.passes(@timing) }

// What a checkup guarantees. The rules module spells out what that means for callers.
pub spec fn Checkup.is_right(self, flow: Flow) -> Bool {
  faults.is_full_check(flow, @by_period)
    and goodbyes.are_all_cut_offs(flow, @by_period, @cut_offs)
    and waits.is_right_timing(flow, faults.passes(@by_period), @timing)
}
