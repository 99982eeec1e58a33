// A color's hill as it would look from the side, with its stops lined up by distance from the sink.
import ./colors { Color }
import ./network { Network }
import ./slope { parcel_height }
import ./terrain { Terrain }

// The stops at one distance. `ground` is what the hint adds there, and `top` is that plus their
// average pile. Both are in parcels.
pub data Tier { ground: F64, top: F64 }

// The tiers begin at the sink. Stops that can't reach one are left out.
pub data Profile { key color: Color, tiers: List<Tier> }

pub fn of(network: Network, terrain: Terrain, color: Color) -> Profile {
  var piles = List<List<F64>>()
  for id, mound in terrain.mounds {
    hops = network.hops_to_sink(id, color) else continue
    while piles.size <= hops { piles.push([]) }
    piles[hops].push(F64(mound.level.component(Int(color))))
  }

  tiers = List.filled_by(piles.size, hops => {
    ground = F64(hops * network.hint) / F64(parcel_height)
    Tier { ground, top: ground + average(piles[hops]) }
  })

  Profile { color, tiers }
}

// A stop that has just been drawn has no mound until the next frame, so a tier may be empty.
fn average(piles: [F64]) -> F64 {
  var total = 0.0
  for pile in piles { total += pile }
  total / F64(max(piles.size, 1))
}

// The height of a chart that all these fit in. It goes up in fives, so that the scale seldom moves.
pub fn ceiling(profiles: [Profile]) -> Int {
  var tallest = 1.0
  for profile in profiles {
    for tier in profile.tiers { tallest = max(tallest, tier.top) }
  }

  (tallest / 5.0).ceil().to_int_clamped(1, 1_000_000) * 5
}
