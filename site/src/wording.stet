// How averages and times are written.
import ./tally { Tally }
import ./traffic { ticks_per_second }

// A quotient to one decimal, with a half rounded up.
pub fn one_decimal(total: Int, count: Int) -> Text {
  require total >= 0 and count > 0

  tenths = (20 * total + count) / (2 * count)
  "{(tenths / 10).with_commas()}.{tenths % 10}"
}

pub fn in_seconds(ticks: Size) -> Text { one_decimal(ticks, ticks_per_second) }

// The average trip's seconds and links, which are dashes if none was delivered.
pub fn average_trip(tally: Tally) -> (Text, Text) {
  if tally.delivered == 0 { return ("–", "–") }
  (
    one_decimal(tally.trip_ticks, tally.delivered * ticks_per_second),
    one_decimal(tally.trip_links, tally.delivered),
  )
}

expect one_decimal(1, 4) == "0.3" and one_decimal(249, 1000) == "0.2"
expect one_decimal(199, 200) == "1.0" and one_decimal(0, 3) == "0.0"
expect in_seconds(625) == "10.4" and in_seconds(60_000) == "1,000.0"
