// The voyage's weather, which depends on nothing but its seed and the time.
import shading { fract, mix, random, smoothstep }

// The wind holds for most of a spell, and then eases into the next one.
const spell_seconds = 80.0
const spells_per_watch = 5

pub table Weather | label: Str {
  calm            | "Calm water"
  breeze          | "Fresh breeze"
  swell           | "Heavy swell"
  gale            | "Full gale"
}

pub fn Weather.of_wind(wind: F32) -> Weather {
  if wind < 0.2 { return :calm }
  if wind < 0.5 { return :breeze }
  if wind < 0.8 { :swell } else { :gale }
}

// One of a voyage's random numbers, from 0 to 1. Each `topic` has a series of its own.
pub fn chance(seed: u32, topic: Topic, index: Int) -> F32 {
  series = (random(Int(seed) *% 31 +% Int(topic)) * 16_000_000).to_int_clamped()
  random(series *% 257 +% index)
}

pub type Topic = wind | watch | swell | terrain | range | bubble | butter | name

// The wind's strength, from 0 in a flat calm to 1 in a full gale.
pub fn wind_at(seed: u32, seconds: F64) -> F32 {
  spells = F32(seconds / spell_seconds)
  spell = spells.to_int_clamped(0, 1_000_000_000)
  mix(wind_of_spell(seed, spell), wind_of_spell(seed, spell + 1), smoothstep(0.6, 1, fract(spells)))
}

// Each watch has a calm and a gale somewhere after its first spell, so that no voyage is dull.
fn wind_of_spell(seed: u32, spell: Int) -> F32 {
  (watch, place) = (spell / spells_per_watch, spell % spells_per_watch)
  order = (chance(seed, :watch, watch) * 12).to_int_clamped(0, 11)
  calm_place = 1 + order % 4
  gale_place = 1 + (calm_place + order / 4) % 4

  luck = chance(seed, :wind, spell)
  if place == calm_place { return luck * 0.1 }
  if place == gale_place { 0.9 + luck * 0.1 } else { 0.2 + luck * 0.55 }
}
