// How hot the syrup is, and what that does to sugar. Temperatures are in degrees Celsius.
import math { tau }
import ./sugar { total_grains }

const coldest = 28.0
const hottest = 94.0

// This far below the balance, new crystals come in showers.
pub const cold_margin = 19.0

const swing_seconds = 12.0

pub type Zone = cold | cool | warm

// The stove swings steadily, and a slower drift keeps any two swings from being alike.
pub fn temperature_at(seconds: F64) -> F64 {
  61.0 - 28.0 * (tau * (seconds - 1.0) / swing_seconds).sin() + 4.0 * (seconds / 5.0).sin()
}

// Where a temperature lies on the thermometer, from 0 to 1.
pub fn share_of_scale(temperature: F64) -> F64 { (temperature - coldest) / (hottest - coldest) }

// The temperature at which crystals neither grow nor melt. Thinner syrup has to be cooler before it
// gives up any sugar.
pub fn balance_for(dissolved: Int) -> F64 { 66.0 - F64(total_grains - dissolved) / 350.0 }

pub fn zone_of(temperature: F64, balance: F64) -> Zone {
  if temperature > balance { return :warm }
  if temperature > balance - cold_margin { :cool } else { :cold }
}

test zone_of {
  66.1, 66.0 => :warm
  66.0, 66.0 => :cool
  47.1, 66.0 => :cool
  47.0, 66.0 => :cold
}

expect balance_for(6000) == 66.0 and balance_for(2500) == 56.0

test "every swing goes through all three zones, and stays on the scale" (swing: u16) {
  readings = List.filled_by(120, i => temperature_at(F64(swing) * swing_seconds + F64(i) / 10.0))
  expect readings.all(reading => coldest < reading < hottest)
  for zone in Zone.all {
    expect readings.any(reading => zone_of(reading, balance_for(3000)) == zone)
  }
}
