// What the space supplies: its machine, its rates and its table of approved materials.
import json { Json }
import ./geometry { Dimensions, Length, Mm }

// An amount in the space's own currency. The limit on a price lets any bill fit in a Money.
pub type Money = Decimal(2)
pub type Price = Money where 0 <= it <= 1_000_000_000

pub type Speed = Mm where it > 0         // per second
pub type Acceleration = Mm where it > 0  // per second squared
pub type Margin = Mm where 0 <= it <= 1_000_000
pub type Passes = Int where it >= 1
pub type Power = Int where 1 <= it <= 100  // percent

pub data Space is Json {
  bed: Dimensions,
  travel_speed: Speed,
  acceleration: Acceleration,
  sheet_margin: Margin,  // the strip on each side of a drawing that nobody else can use
  price_per_minute: Price,
  tube_wear_per_hour: Price,  // with the beam on at full power
  materials: Map<Text, Material>,
}

pub data Material {
  sheet: Dimensions,
  sheet_price: Price,
  cut: Map<Text, CutSettings> = Map(),
  engrave: Map<Text, EngraveSettings> = Map(),
}

pub data CutSettings { speed: Speed, power: Power, passes: Passes = 1 }
pub data EngraveSettings { speed: Speed, power: Power, line_spacing: Length, passes: Passes = 1 }

pub CutSettings is Ordered
pub EngraveSettings is Ordered
