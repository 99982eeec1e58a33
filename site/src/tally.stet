// What became of the parcels in a stretch of time, and the verdict on it.
import ./colors { Color }
import ./network { Network }

// A network's running totals at one moment, for one color or for several.
pub type Reading {
  pub readonly asked: Size = 0,
  pub readonly delivered: Size = 0,
  pub readonly turned_away: Size = 0,
  pub readonly trip_ticks: Size = 0,
  pub readonly trip_links: Size = 0,
  pub readonly out: Size = 0,
}
  claim @asked == @turned_away + @delivered + @out

pub fn Reading.new() -> Reading { Reading {} }

pub fn Reading.of(network: Network, color: Color) -> Reading {
  claim result.delivered == network.delivered[Int(color)]
  claim result.turned_away == network.turned_away[Int(color)]
  claim result.asked - result.turned_away == network.made[Int(color)]

  Reading {
    asked: network.made[Int(color)] + network.turned_away[Int(color)],
    delivered: network.delivered[Int(color)],
    turned_away: network.turned_away[Int(color)],
    trip_ticks: network.trip_ticks[Int(color)],
    trip_links: network.trip_links[Int(color)],
    out: network.count_out(color),
  }
}

pub fn Reading.plus(self, other: Reading) -> Reading {
  Reading {
    asked: @asked + other.asked,
    delivered: @delivered + other.delivered,
    turned_away: @turned_away + other.turned_away,
    trip_ticks: @trip_ticks + other.trip_ticks,
    trip_links: @trip_links + other.trip_links,
    out: @out + other.out,
  }
}

// `trip_ticks` and `trip_links` add up the trips of those that were delivered in the stretch.
pub type Tally {
  pub readonly asked: Size,
  pub readonly delivered: Size,
  pub readonly turned_away: Size,
  pub readonly trip_ticks: Size,
  pub readonly trip_links: Size,
  pub readonly out_at_start: Size,
  pub readonly out_at_end: Size,
}
  // Those asked for equal those turned away, plus those delivered, plus the change in those out.
  claim @asked == @turned_away + @delivered + (@out_at_end - @out_at_start)

pub fn Tally.between(start: Reading, end: Reading) -> Tally {
  Tally {
    asked: end.asked - start.asked,
    delivered: end.delivered - start.delivered,
    turned_away: end.turned_away - start.turned_away,
    trip_ticks: end.trip_ticks - start.trip_ticks,
    trip_links: end.trip_links - start.trip_links,
    out_at_start: start.out,
    out_at_end: end.out,
  }
}

pub table Verdict | label: Str             | tone: Literal {
  turning_away    | "Turning parcels away" | "danger"
  stuck           | "Nothing is arriving"  | "danger"
  idle            | "Nothing to carry"     | "muted"
  growing         | "Piles are growing"    | "warning"
  keeping_up      | "Keeping up"           | "success"
}

pub fn Tally.verdict(self) -> Verdict {
  claim (result == :turning_away) == (@turned_away > 0)
  claim (result == :stuck) == (@turned_away == 0 and @delivered == 0 and @out_at_end > 0)
  claim (result == :idle) == (@turned_away == 0 and @delivered == 0 and @out_at_end == 0)
  claim (result == :growing) == (@turned_away == 0 and 0 < 10 * @delivered < 9 * @asked)

  // No verdict misleads about the piles.
  claim if result == :growing { @out_at_end > @out_at_start }
  claim if result == :keeping_up { 10 * (@out_at_end - @out_at_start) <= @asked }
  claim if result == :idle { @asked == 0 and @out_at_start == 0 }

  if @turned_away > 0 { return :turning_away }
  if @delivered == 0 {
    return if @out_at_end > 0 { :stuck } else { :idle }
  }

  if @delivered * 10 < @asked * 9 { :growing } else { :keeping_up }
}
