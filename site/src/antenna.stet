// An antenna, and the space that it takes up on a mast.
import json { Json }
import ./figures { Measure }

pub const max_foot = 1000
pub const max_length = 40
pub const max_area = 100
pub const max_power = 500

// Heights and lengths are in whole meters.
pub type Foot = Int where 0 <= it <= max_foot
pub type Length = Int where 1 <= it <= max_length

// The area that the wind pushes on, in square meters.
pub type Area = Measure where 0 < it <= max_area

// What the antenna's equipment draws on average, in kilowatts.
pub type Power = Measure where 0 <= it <= max_power

// The mast is a triangle from above, so the side view shows all three of its faces.
pub table Face | label: Str {
  left         | "Left"
  front        | "Front"
  right        | "Right"
}

// The kind decides how an antenna is drawn, and what size a new one is. It has no part in the bill.
pub table Kind | label: Str     | length: Length | area: Area | power: Power {
  television   | "TV panels"    | 12             | 6          | 20
  radio        | "FM array"     | 10             | 2          | 10
  phone        | "Phone panels" | 4              | 3          | 4
  dish         | "Link dish"    | 3              | 5          | 0.2
}

pub data Antenna { kind: Kind, face: Face, foot: Foot, length: Length, area: Area, power: Power }
pub Antenna is Json

pub fn Antenna.new(kind: Kind, face: Face, foot: Foot) -> Antenna {
  Antenna { kind, face, foot, length: kind.length, area: kind.area, power: kind.power }
}

pub fn Antenna.top(self) -> Int { @foot + @length }

// One antenna may begin exactly where another ends.
pub fn Antenna.is_clear_of(self, other: Antenna) -> Bool {
  claim result == (@face != other.face or max(@foot, other.foot) >= min(@top(), other.top()))

  @face != other.face or @top() <= other.foot or other.top() <= @foot
}

// The wind's leverage is the area times the height of the antenna's middle. It's counted in
// two-hundredths of a cubic meter, which makes it a whole number.
pub fn Antenna.leverage(self) -> Int { @area.units * (@foot + @top()) }

pub const leverage_per_cubic_meter = 200
