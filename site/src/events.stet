// What happens in a tick, which lists these in order for whatever watches the network.
import ./colors { Color }
import ./parts { Link, Parcel, StopId }

pub type Event =
  | made(at: StopId, color: Color, number: Size)
  | turned_away(at: StopId, color: Color)
  | left(link: Link, parcel: Parcel)
  | landed(link: Link, parcel: Parcel)
  | delivered(at: StopId, color: Color, count: Size)
