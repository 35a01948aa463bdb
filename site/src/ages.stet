// The names of the ages. Each is a period of the galley's geology, and takes an epithet from the
// weather that it began in, as in "The Howling Crêpetaceous".
import ./cook { Tosser }
import ./weather { Weather, chance }

const periods: List<Text> = [
  "Crêpetaceous", "Flapjurassic", "Butterzoic", "Griddlocene", "Syrupian", "Treaclassic",
  "Ladleozoic", "Carbohydriferous", "Batterian", "Maplestocene", "Spatulithic", "Whiskovician",
  "Skilletian", "Yolkocene", "Caramelian", "Bliniocene", "Pikeletian", "Lemonian", "Drop Scone Age",
]

fn epithets(weather: Weather) -> List<Text> {
  match weather {
    :calm => ["Glassy", "Drowsy", "Silken", "Halcyon", "Mellow"]
    :breeze => ["Golden", "Lilting", "Jaunty", "Rippling", "Frothy"]
    :swell => ["Rolling", "Heaving", "Tipsy", "Sloshing", "Restless"]
    :gale => ["Howling", "Thundering", "Battered", "Roaring", "Wild"]
  }
}

// `number` counts from 1, and nobody tossed the pancake to begin the first age.
pub data Age { key number: Int, name: Text, weather: Weather, tosser: Tosser?, minute: Int }

pub fn name_of_age(seed: u32, number: Int, weather: Weather) -> Text {
  if number == 1 { return "The Pancambrian" }
  turn = number + (chance(seed, :name, 0) * 1000).to_int_clamped()
  choices = epithets(weather)
  "The {choices[turn.floor_mod(choices.size)]} {periods[turn.floor_mod(periods.size)]}"
}

// What the cook is frying in by now, given how many pans the pancake has outgrown.
pub table name_of_pan(outgrown: Int) -> Str {
  0       => "the skillet"
  1       => "the Sunday skillet"
  2       => "the griddle"
  3       => "the paella pan"
  4       => "a dustbin lid"
  5       => "the dinner gong"
  6       => "a hatch cover"
  7       => "the radar dish"
  8       => "the boiler door"
  9       => "the funnel cap"
  10..=13 => "a piece of the car deck"
  else    => "something from the shipyard"
}
