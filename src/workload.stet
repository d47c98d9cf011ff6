// The quota on the work that one queue may take.
import error

// How many episodes one request's sources, steps and conditions may be handed in all. Finding
// what's set aside isn't counted.
const max_handed = 10_000_000

pub type Workload { episodes_left: Int = max_handed }

pub fn Workload.new() -> Workload { Workload {} }

pub fn Workload.spend(edit self, handed: Int) {
  if handed > @episodes_left {
    fail error.new(422, "The playlist has too many steps for so many episodes.", code: "too_large")
  }

  @episodes_left -= handed
}
