// Measures how much work a delivery takes. If every parcel went straight to its sink, this would be
// the length of the way there.
import ./traffic { Event }

// An event is remembered for about this many ticks.
const memory = 300.0

pub type Wandering { crossings: F64 = 0.0, deliveries: F64 = 0.0 }

pub fn Wandering.new() -> Wandering { Wandering {} }

// Called with each tick's events.
pub fn Wandering.watch(edit self, events: [Event]) {
  @crossings -= @crossings / memory
  @deliveries -= @deliveries / memory
  for event in events {
    match event {
      :landed(_, _) => @crossings += 1.0
      :delivered(_, _, count) => @deliveries += F64(count)
      else => {}
    }
  }
}

// It's none while there are too few deliveries to go by.
pub fn Wandering.crossings_per_delivery(self) -> F64? {
  if @deliveries < 2.0 { none } else { @crossings / @deliveries }
}
