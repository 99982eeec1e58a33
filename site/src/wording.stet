// How numbers are written.
import ./slope { Hint, parcel_height }
import ./tally { Tally }
import ./traffic { Supply, ticks_per_second }

// A quotient to one decimal, with a half rounded up.
fn one_decimal(total: Int, count: Int) -> Text {
  require total >= 0 and count > 0

  tenths = (20 * total + count) / (2 * count)
  "{(tenths / 10).with_commas()}.{tenths % 10}"
}

pub fn in_seconds(ticks: Size) -> Text { one_decimal(ticks, ticks_per_second) }

// How many parcels a hint adds for each link.
pub fn per_link(hint: Hint) -> Text { one_decimal(hint, parcel_height) }

// How many parcels a source makes each second.
pub fn per_second(supply: Supply) -> Text { one_decimal(supply, 60) }

// A height has a decimal only if it needs one.
pub fn in_parcels(height: Int) -> Text {
  (whole, tenths) = (height / parcel_height, height % parcel_height)
  if tenths == 0 { "{whole}" } else { "{whole}.{tenths}" }
}

// The average trip's seconds and links, which are dashes if none was delivered.
pub fn average_trip(tally: Tally) -> (Text, Text) {
  if tally.delivered == 0 { return ("–", "–") }
  (
    one_decimal(tally.trip_ticks, tally.delivered * ticks_per_second),
    one_decimal(tally.trip_links, tally.delivered),
  )
}

expect one_decimal(1, 4) == "0.3" and one_decimal(249, 1000) == "0.2"
expect one_decimal(199, 200) == "1.0" and one_decimal(0, 3) == "0.0"
expect in_seconds(625) == "10.4" and in_seconds(60_000) == "1,000.0"
expect [0, 5, 30, 125].map(in_parcels) == ["0", "0.5", "3", "12.5"]
expect [0, 1, 15, 20].map(hint => per_link(hint)) == ["0.0", "0.1", "1.5", "2.0"]
expect [0, 30, 90, 600].map(supply => per_second(supply)) == ["0.0", "0.5", "1.5", "10.0"]
