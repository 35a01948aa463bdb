// Icing sugar, which a sieve sifts over the pancake, and which lies on its peaks as snow.
import bytes { Bytes }
import ./ship { steps_per_second }

// These are in steps since the press.
pub const sieve_gone_at = 2 * steps_per_second
const snow_gone_at = 40 * steps_per_second

// The count stops once the snow has gone.
pub type SincePress = i32 where 0 <= it <= snow_gone_at

// `older` is the count that the press before had come to, when this one was made.
pub data Snow { steps: SincePress, older: SincePress }

pub const no_snow = Snow { steps: snow_gone_at, older: snow_gone_at }

pub fn Snow.is_gone(self) -> Bool { @steps == snow_gone_at }

pub fn Snow.is_sifting(self) -> Bool { @steps < sieve_gone_at }

// `shaken_off` is the snow as it lay at the toss, for as long as the pancake is in the air.
pub type Sugar { pub readonly lying: Snow = no_snow, pub readonly shaken_off: Snow = no_snow }

pub Sugar is Bytes

pub fn Sugar.new() -> Sugar { Sugar {} }

pub fn Sugar.sift(edit self) {
  if not @lying.is_sifting() { @lying = Snow { steps: 0, older: @lying.steps } }
}

pub fn Sugar.step(edit self, is_in_pan: Bool) {
  if is_in_pan { @shaken_off = no_snow }
  if @lying.is_gone() { return }
  if is_in_pan { @lying.steps += 1 } else { @shaken_off = replace(edit @lying, no_snow) }
}
