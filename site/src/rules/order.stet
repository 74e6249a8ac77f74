// The orders in the book, and how a stick is judged against one.
import ./texture { Texture, dropped_only_tiny, tiny_below }

pub table Flavor | label: Str  | hue: F64 {
  honey          | "Honey"     | 40.0
  mint           | "Ice mint"  | 188.0
  lime           | "Lime"      | 105.0
  cherry         | "Cherry"    | 348.0
  blueberry      | "Blueberry" | 218.0
  peach          | "Peach"     | 16.0
  violet         | "Violet"    | 272.0
  rose           | "Rose"      | 320.0
}

pub type Measure = grains | tiny | large | biggest | percent_low
pub type Wish = at_least(Measure, Int) | at_most(Measure, Int)

// `par` is the time in seconds that earns a star for speed.
pub table Order | title: Str      | flavor: Flavor | par: Int {
  first_taste   | "First Taste"   | :honey         | 25
  hoarfrost     | "Hoarfrost"     | :mint          | 30
  pebbles       | "River Pebbles" | :lime          | 35
  boulders      | "Boulders"      | :cherry        | 55
  teardrop      | "Teardrop"      | :blueberry     | 55
  sugared       | "Sugared Gems"  | :peach         | 65
  solitaire     | "Solitaire"     | :violet        | 80
  chandelier    | "Chandelier"    | :rose          | 105
}

pub table wishes_of(order: Order) -> List<Wish> {
  :first_taste => [:at_least(:grains, 1000)]
  :hoarfrost   => [:at_least(:tiny, 90), :at_most(:large, 0)]
  :pebbles     => [:at_least(:grains, 700), :at_most(:tiny, 3)]
  :boulders    => [:at_least(:large, 5), :at_most(:tiny, 3)]
  :teardrop    => [:at_least(:grains, 1200), :at_least(:percent_low, 80)]
  :sugared     => [:at_least(:large, 5), :at_least(:tiny, 80)]
  :solitaire   => [:at_least(:biggest, 500), :at_most(:tiny, 3)]
  :chandelier  => [:at_least(:grains, 3000), :at_least(:large, 6), :at_most(:tiny, 2)]
}

pub table amount_of(measure: Measure, texture: Texture) -> Int {
  :grains      | _ => texture.grains
  :tiny        | _ => texture.tiny
  :large       | _ => texture.large
  :biggest     | _ => texture.biggest
  :percent_low | _ => texture.percent_low()
}

pub fn Wish.measure(self) -> Measure {
  match self {
    :at_least(measure, _) | :at_most(measure, _) => measure
  }
}

pub fn Wish.is_met(self, texture: Texture) -> Bool {
  match self {
    :at_least(measure, least) => amount_of(measure, texture) >= least
    :at_most(measure, most) => amount_of(measure, texture) <= most
  }
}

// What each order in the book asks for. This is written apart from the wishes, so that a slip in
// those, or in how they're measured, can't go unnoticed.
pub spec fn is_what_was_asked(order: Order, texture: Texture) -> Bool {
  match order {
    :first_taste => texture.grains >= 1000
    :hoarfrost => texture.tiny >= 90 and texture.large <= 0
    :pebbles => texture.grains >= 700 and texture.tiny <= 3
    :boulders => texture.large >= 5 and texture.tiny <= 3
    :teardrop => texture.grains >= 1200 and 5 * texture.low_grains >= 4 * texture.grains
    :sugared => texture.large >= 5 and texture.tiny >= 80
    :solitaire => texture.biggest >= 500 and texture.tiny <= 3
    :chandelier => texture.grains >= 3000 and texture.large >= 6 and texture.tiny <= 2
  }
}

pub fn Order.is_filled_by(self, texture: Texture) -> Bool {
  claim result == is_what_was_asked(self, texture)

  // A bare string fills no order.
  claim if texture == Texture {} { not result }

  wishes_of(self).all(wish => wish.is_met(texture))
}

pub const most_stars = 3
pub type Stars = Int where 0 <= it <= most_stars

pub fn Order.is_in_time(self, seconds: Int) -> Bool { seconds <= @par }

// A filled order earns one star, another for speed, and another if only tiny crystals fell.
pub fn Order.stars_for(self, texture: Texture, seconds: Int, worst_drop: Int) -> Stars {
  claim (result > 0) == @is_filled_by(texture)
  claim (result > 1) == (@is_filled_by(texture) and (seconds <= @par or worst_drop < tiny_below))
  claim (result == 3) == (@is_filled_by(texture) and seconds <= @par and worst_drop < tiny_below)

  if not @is_filled_by(texture) { return 0 }
  for_speed = if @is_in_time(seconds) { 1 } else { 0 }
  for_care = if dropped_only_tiny(worst_drop) { 1 } else { 0 }
  1 + for_speed + for_care
}
