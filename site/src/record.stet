// The file that a voyage is kept in. It's one file, so it's replaced whole or not at all. It begins
// with a short label, which is all that the shelf has to read.
import bytes { Bytes }
import ./ages { pictured }
import ./seal { seal_size, sealed, unsealed }
import ./world { KeptWorld }

pub const label_size = 256

// `steps` is the ship's clock, and `last_pictured` is the latest age that has a picture.
pub data Label {
  seed: u32,
  kept_at: Moment,
  steps: Int,
  age_number: Int,
  age_name: Text,
  last_pictured: Int?,
}

Label is Bytes

pub fn Label.new(world: KeptWorld, kept_at: Moment) -> Label {
  claim result.seed == world.ship.seed and result.steps == world.ship.steps

  age = world.ages.last() else panic("a voyage begins with an age")
  Label {
    seed: world.ship.seed,
    kept_at,
    steps: world.ship.steps,
    age_number: age.number,
    age_name: age.name,
    last_pictured: pictured(world.ages).last(),
  }
}

pub fn record_of(label: Label, world: KeptWorld) -> List<u8> {
  // Behind the label is a whole seal, and in that is this very world.
  claim unsealed(result[label_size..]) is some(body)
    and identical(bytes.try_decode<KeptWorld>(body), some(world))

  var padded = bytes.encode(label)
  if padded.size > label_size - seal_size { panic("no age has so long a name") }
  padded.grow_by(label_size - seal_size - padded.size, 0)
  rest = sealed(bytes.encode(world))
  var record = sealed(padded)
  record.extend(rest)
  record
}

// These two are none if what they read is damaged, or is of another voyage.
pub fn label_in(record: [u8], seed: u32) -> Label? {
  if record.size < label_size { return none }
  var at = 0
  label = try bytes.try_decode_at<Label>(try unsealed(record[..label_size]), edit at)
  if label.seed == seed { label } else { none }
}

pub fn voyage_in(record: [u8], seed: u32) -> (Label, KeptWorld)? {
  claim if result is not none {
    unsealed(record[..label_size]) is not none and unsealed(record[label_size..]) is not none
  }

  label = try label_in(record, seed)
  (label, try bytes.try_decode<KeptWorld>(try unsealed(record[label_size..])))
}

// What the browser has under a voyage's number, going by the label alone.
pub type Stored = nothing | damaged | labeled(Label)

// Whether a tab may keep `next` in place of what's stored. `known` is the label that it last read
// or wrote there. Once it has had one, it holds a whole voyage that's no older than a damaged one.
pub fn may_replace(stored: Stored, known: Label?, next: Label) -> Bool {
  // No kept voyage is set back, and none is overwritten by a tab that didn't sail on from it.
  claim if result and stored is :labeled(label) { next.steps >= label.steps and known == label }
  claim if result and known is none { stored == :nothing }

  // A voyage that has sailed on from what's kept is never refused.
  claim if stored == :nothing { result }
  claim if known is some(label) and stored == :labeled(label) and next.steps >= label.steps {
    result
  }

  match stored {
    :nothing => true
    :damaged => known is not none
    :labeled(label) => known == label and next.steps >= label.steps
  }
}
