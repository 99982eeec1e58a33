// What a link sees at its two ends, put into words and figures for a person.
import ./colors { Color }
import ./geometry { span }
import ./network { Network }
import ./parts { Link }
import ./slope { unbeaten }

// One color's heights, in tenths of a parcel, at the ends that are on the left and on the right.
pub data Row { key color: Color, left: Int, right: Int, is_steepest: Bool }

pub fn Row.difference(self) -> Int { (@left - @right).abs() }

// A color that has no height at either end has no row. `summary` says what the link would do.
pub data Comparison { rows: List<Row>, summary: Text }

pub fn compare(network: Network, link: Link) -> Comparison {
  (a, b) = span(network, link)
  is_a_left = a.x <= b.x
  left = network.end(if is_a_left { link.a } else { link.b })
  right = network.end(if is_a_left { link.b } else { link.a })
  tied = unbeaten(left, right, network.hint)
  winners = tied.map(best => best.color)
  rows = Color.all.map(color => Row {
    color,
    left: left.height(color, network.hint),
    right: right.height(color, network.hint),
    is_steepest: winners.has(color),
  })

  names = winners.map(color => color.name).join(" or ")
  summary = match tied.first() {
    none => "Every color is level, so it rests."
    some(best) if best.has_parcel => "As things stand, it would carry {names}."
    some(_) => "It would serve {names}, but there's no parcel to send."
  }

  Comparison { rows: rows.filter(row => row.left > 0 or row.right > 0), summary }
}
