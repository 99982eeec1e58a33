// The colors that a parcel can have.

pub table Color | label: Str | hex: u32 {
  coral         | "Coral"    | 0xff6b6b
  gold          | "Gold"     | 0xffc94d
  aqua          | "Aqua"     | 0x35e0d0
  violet        | "Violet"   | 0xa78bfa
}

pub const color_count = 4

// A number for each color, in the order of `Color.all`.
pub type Counts = [Size; color_count]

pub const no_counts: Counts = [0; color_count]
