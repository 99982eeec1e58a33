// The last few minutes of a network, as a reading at the end of each whole second, and what a
// person did in them. It only ever reads the network.
import ./activity { Activity }
import ./colors { Color, color_count }
import ./network { Network }
import ./tally { Reading, Tally }
import ./traffic { ticks_per_second }

pub const step_seconds = 10

// Five minutes of whole steps are kept, besides the one that's under way.
pub const whole_steps = 30

// Steps are numbered from the history's start. The one that's under way has only its whole seconds.
pub data Step { key number: Size, seconds: Size, tally: Tally, activity: Activity }

// `seconds` is how many whole ones have passed, and the last of `readings` was taken then.
// `activity` goes by a step's number.
pub type History {
  pub readonly seconds: Size = 0,
  readings: List<[Reading; color_count]> = [[Reading(); color_count]],
  activity: Map<Size, Activity> = Map(),
}

pub fn History.new() -> History { History {} }

// Called after each tick. So an edit counts in the second of the tick that follows it.
pub fn History.watch(edit self, network: Network) {
  if network.now % ticks_per_second != 0 { return }
  @seconds += 1
  @readings.push([
    Reading.of(network, :coral),
    Reading.of(network, :gold),
    Reading.of(network, :aqua),
    Reading.of(network, :violet),
  ])
  if @readings.size > (whole_steps + 1) * step_seconds { _ = @readings.remove(0) }
  oldest = @oldest_step()
  @activity.retain((number, _) => number >= oldest)
}

// The number of the step that the next tick is in.
pub fn History.latest_step(self) -> Size { @seconds / step_seconds }

fn History.oldest_step(self) -> Size { max(@latest_step() - whole_steps, 0) }

pub fn History.latest_activity(edit self) -> edit Activity {
  @activity.get_or_insert(@latest_step(), Activity {})
}

// Every second that's over has the reading that it had, and all the figures come from those.
pub spec fn same_past(now: History, before: History) -> Bool {
  now.seconds == before.seconds and now.readings == before.readings
}

// It's for all the colors if `focus` is none.
fn History.reading(self, second: Size, focus: Color?) -> Reading {
  taken = @readings[@readings.size - 1 - (@seconds - second)]
  if focus is some(color) { return taken[Int(color)] }
  taken[0].plus(taken[1]).plus(taken[2]).plus(taken[3])
}

fn History.tally(self, from: Size, to: Size, focus: Color?) -> Tally {
  Tally.between(@reading(from, focus), @reading(to, focus))
}

// The last 60 whole seconds, or all so far if there are fewer.
pub fn History.last_minute(self, focus: Color?) -> Tally {
  @tally(max(@seconds - 60, 0), @seconds, focus)
}

// The oldest is first. The one that's under way is left out until it has something to tell.
pub fn History.steps(self, focus: Color?) -> List<Step> {
  var found = List<Step>()
  for number in @oldest_step()..=@latest_step() {
    (from, to) = (number * step_seconds, min((number + 1) * step_seconds, @seconds))
    activity = @activity.get(number) else Activity {}
    if from == to and activity.is_empty() { continue }
    found.push(Step { number, seconds: to - from, tally: @tally(from, to, focus), activity })
  }

  found
}
