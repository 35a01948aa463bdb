import shading { Vec2 }
import ./album { most_picture_bytes }
import ./world { World, tap_every, tiny_world }

pub fn record_for(world: World) -> List<u8> {
  kept = world.kept()
  record_of(Label(kept, Clock.now()), kept)
}

test "the label tells of the voyage without the rest of the record" {
  var world = tiny_world()
  tap_every(edit world, 7, 70 * 60)
  label = label_in(record_for(world)[..label_size], 7) else panic("the label is whole")
  expect label.seed == 7 and label.steps == 4200 and label.last_pictured == some(6)
  expect label.age_number == 10 and label.age_name == world.ages[9].name
}

test "the longest label fits" {
  label = Label {
    seed: u32.max_value(),
    kept_at: Clock.now(),
    steps: Int.max_value(),
    age_number: Int.max_value(),
    age_name: "The Thundering Carbohydriferous",
    last_pictured: Int.max_value(),
  }

  expect label_in(record_of(label, tiny_world().kept()), u32.max_value()) == label
}

test "a record can't be read if it's cut short anywhere, or any one byte is changed" {
  record = record_for(tiny_world())
  expect voyage_in(record, 7) is not none
  for at in 0..record.size {
    expect voyage_in(record[..at], 7) is none
    var changed = copy record
    changed[at] ^= u8(1) << (at % 8)
    expect voyage_in(changed, 7) is none
  }
}

test "one voyage's record isn't read as another's" {
  expect voyage_in(record_for(tiny_world()), 8) is none
}

test "an hour takes under 40 MB to keep, however often it's tossed" {
  set_time_limit(5m)
  steps_between_taps = each(1, 7 * 60, 30 * 60)
  var world = tiny_world()
  for step in 0..60 * 3600 {
    if step % steps_between_taps == 0 { world.toss() }
    world.step(Vec2.zero())
  }

  pictures = pictured(world.ages).size
  expect 100 < pictures <= 120
  expect record_for(World(7)).size
      + record_for(world).size
      + pictures * (most_picture_bytes + seal_size)
    < 40_000_000
}
