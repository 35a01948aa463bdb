// The names of the ages. Each is a period of the galley's geology, and takes an epithet from the
// weather that it began in, as in "The Howling Crêpetaceous".
import ./cook { Tosser }
import ./ship { steps_per_second }
import ./weather { Weather, chance }

const periods: List<Text> = [
  "Crêpetaceous", "Flapjurassic", "Butterzoic", "Griddlocene", "Syrupian", "Treaclassic",
  "Ladleozoic", "Carbohydriferous", "Batterian", "Maplestocene", "Spatulithic", "Whiskovician",
  "Skilletian", "Yolkocene", "Caramelian", "Bliniocene", "Pikeletian", "Lemonian", "Drop Scone Age",
]

fn epithets(weather: Weather) -> List<Text> {
  match weather {
    :calm => ["Glassy", "Drowsy", "Silken", "Halcyon", "Mellow"]
    :breeze => ["Golden", "Lilting", "Jaunty", "Rippling", "Frothy"]
    :swell => ["Rolling", "Heaving", "Tipsy", "Sloshing", "Restless"]
    :gale => ["Howling", "Thundering", "Battered", "Roaring", "Wild"]
  }
}

// What the log says of a picture. `step` is the ship's, at the toss that ended the age.
pub data Picture { step: Int, pans_outgrown: Int, meters_across: F64 }

// `number` counts from 1, and nobody tossed the pancake to begin the first age.
pub data Age {
  key number: Int,
  name: Text,
  weather: Weather,
  tosser: Tosser?,
  minute: Int,
  picture: Picture? = none,
}

// The numbers of the ages that have pictures.
pub fn pictured(ages: [Age]) -> List<Int> {
  ages.filter(age => age.picture is not none).map(age => age.number)
}

const steps_between_pictures = 30 * steps_per_second

// A toss ends the present age, which gets this picture unless another got one too recently.
pub fn end_age(edit ages: List<Age>, picture: Picture) {
  require not ages.is_empty()

  spec last = old ages.size - 1
  spec is_due = every age in old ages {
    if age.picture is some(other) { picture.step - other.step >= 30 * 60 }
  }

  claim if is_due and (old ages)[last].picture is none {
    identical(ages[last], Age { ..(old ages)[last], picture })
  }

  claim if not is_due { identical(ages, old ages) }

  // No age is lost or rewritten, and no picture is replaced.
  claim ages.size == old ages.size
  claim every k in 0..=last {
    if k < last or (old ages)[k].picture is not none { identical(ages[k], (old ages)[k]) }
  }

  too_recent = picture.step - steps_between_pictures
  if ages.any(age => age.picture is some(other) and other.step > too_recent) { return }
  edit present = ages[ages.size - 1]
  if present.picture is none { present.picture = picture }
}

pub fn name_of_age(seed: u32, number: Int, weather: Weather) -> Text {
  if number == 1 { return "The Pancambrian" }
  turn = number + (chance(seed, :name, 0) * 1000).to_int_clamped()
  choices = epithets(weather)
  "The {choices[turn.floor_mod(choices.size)]} {periods[turn.floor_mod(periods.size)]}"
}

// What the cook is frying in by now, given how many pans the pancake has outgrown.
pub table name_of_pan(outgrown: Int) -> Str {
  0       => "the skillet"
  1       => "the Sunday skillet"
  2       => "the griddle"
  3       => "the paella pan"
  4       => "a dustbin lid"
  5       => "the dinner gong"
  6       => "a hatch cover"
  7       => "the radar dish"
  8       => "the boiler door"
  9       => "the funnel cap"
  10..=13 => "a piece of the car deck"
  else    => "something from the shipyard"
}
