// The last few minutes of a network, as a reading at the end of each whole second. It only ever
// reads the network.
import ./colors { Color, color_count }
import ./network { Network }
import ./tally { Reading, Tally }
import ./traffic { ticks_per_second }

const kept_seconds = 60

// `seconds` is how many whole ones have passed, and the last of `readings` was taken then.
pub type History {
  pub readonly seconds: Size = 0,
  readings: List<[Reading; color_count]> = [[Reading(); color_count]],
}

pub fn History.new() -> History { History {} }

// Called after each tick. So an edit counts in the second of the tick that follows it.
pub fn History.watch(edit self, network: Network) {
  if network.now % ticks_per_second != 0 { return }
  @seconds += 1
  @readings.push([
    Reading.of(network, :coral),
    Reading.of(network, :gold),
    Reading.of(network, :aqua),
    Reading.of(network, :violet),
  ])
  if @readings.size > kept_seconds + 1 { _ = @readings.remove(0) }
}

// It's for all the colors if `focus` is none.
fn History.reading(self, second: Size, focus: Color?) -> Reading {
  taken = @readings[@readings.size - 1 - (@seconds - second)]
  if focus is some(color) { return taken[Int(color)] }
  taken[0].plus(taken[1]).plus(taken[2]).plus(taken[3])
}

fn History.tally(self, from: Size, to: Size, focus: Color?) -> Tally {
  Tally.between(@reading(from, focus), @reading(to, focus))
}

// The last 60 whole seconds, or all so far if there are fewer.
pub fn History.last_minute(self, focus: Color?) -> Tally {
  @tally(max(@seconds - 60, 0), @seconds, focus)
}
