// What each link has lately carried one way, less what it carried back. Wandering cancels out, so
// what's left shows the ways that parcels really get through, though nobody planned them.
import ./colors { Color }
import ./events { Event }
import ./parts { Link, StopId, crossing_ticks }

// A crossing is remembered for about this many ticks.
const memory: F32 = 360

pub type Currents { flows: Map<(StopId, StopId, Color), F32> = Map() }

pub fn Currents.new() -> Currents { Currents {} }

// It's 1 if the link has carried nothing but this color from `a` to `b`, without a rest, and -1 if
// it has done so the other way.
pub fn Currents.along(self, link: Link, color: Color) -> F32 {
  @flows.get((link.a, link.b, color)) else 0
}

// Called with each tick's events.
pub fn Currents.watch(edit self, events: [Event]) {
  for _, edit flow in @flows { flow -= flow / memory }
  for event in events {
    :landed(link, parcel) = event else continue
    share = F32(crossing_ticks) / memory
    @flows.get_or_insert((link.a, link.b, parcel.color), 0) += if parcel.is_forward {
      share
    } else {
      -share
    }
  }

  @flows.retain((_, flow) => flow.abs() > 0.001)
}
