import codec
import shading { Vec2 }
import ./album { most_picture_bytes }
import ./testing/worlds { record_for, tap_every }
import ./world { World, tiny_world }

test "the label tells of the voyage without the rest of the record" {
  var world = tiny_world()
  tap_every(edit world, 7, 70 * 60)
  label = label_in(record_for(world)[..label_size], 7) else panic("the label is whole")
  expect label.seed == 7 and label.steps == 4200 and label.last_pictured == some(6)
  expect label.age_number == 10 and label.age_name == world.ages[9].name
}

test "the longest label fits" {
  label = Label {
    seed: u32.max_value(),
    kept_at: Clock.now(),
    steps: Int.max_value(),
    age_number: Int.max_value(),
    age_name: "The Thundering Carbohydriferous",
    last_pictured: Int.max_value(),
  }

  expect label_in(record_of(label, tiny_world().kept()), u32.max_value()) == label
}

test "a record can't be read if it's cut short anywhere, or any one byte is changed" {
  record = record_for(tiny_world())
  expect voyage_in(record, 7) is not none
  for at in 0..record.size {
    expect voyage_in(record[..at], 7) is none
    var changed = copy record
    changed[at] ^= u8(1) << (at % 8)
    expect voyage_in(changed, 7) is none
  }
}

test "one voyage's record isn't read as another's" {
  expect voyage_in(record_for(tiny_world()), 8) is none
}

test "an hour takes under 40 MB to keep, however often it's tossed" {
  set_time_limit(5m)
  steps_between_taps = each(1, 7 * 60, 30 * 60)
  var world = tiny_world()
  for step in 0..60 * 3600 {
    if step % steps_between_taps == 0 { world.toss() }
    world.step(Vec2.zero())
  }

  pictures = pictured(world.ages).size
  expect 100 < pictures <= 120
  expect record_for(World(7)).size
      + record_for(world).size
      + pictures * (most_picture_bytes + seal_size)
    < 40_000_000
}

// A pan of one cell at step 600 of voyage 7, as the page kept it before there was any sugar.
const record_without_sugar = """
  p6q83YYBnS2/C9OG6ensAP8ZWAIBV1RoZSBHb2xkZW4gV2hpc2tvdmljaWFuHvwECD6haAYHAgAAAAAAAAAAAAAA
  AAAAAAAAAAAAAAAAAAAAAAAAAAAAAAAAAAAAAAAAAAAAAAAAAAAAAAAAAAAAAAAAAAAAAAAAAAAAAAAAAAAAAAAA
  AAAAAAAAAAAAAAAAAAAAAAAAAAAAAAAAAAAAAAAAAAAAAAAAAAAAAAAAAAAAAAAAAAAAAAAAAAAAAAAAAAAAAAAA
  AAAAAAAAAAAAAAAAAAAAAAAAAAAAAAAAAAAAAAAAAAAAAAAAAAAAAAAAAAAAAAAAAAAAAAAAAAAAAL5zBk2JjERQ
  Tildr2P0dEF2uaEXxvr6YIMJQQGdeNXhnEp1PRSCi634suFGlPk94UFnyz6FPAL/MQGdE+Xp7IKLrfiy4So4rr3h
  6N0ovYKLrfiy4QAAAADhAAAAABlYAuFRe7U+Bxn0AQCpAkYurUKCi634suGYUf834fxLyjiCi634suGg4Ki94Wua
  17yCi634suHQHw434R64kjiCi634suFx5QS94TFQn72Ci634suHALps34TiVkTiCi634suFntxq+4TnvvruCi634
  suGIBQ444VJeZDaCi634suE0WZK84QPAGL6Ci634suEB0qo44cTjyDiCi634suFtpYu94a4kMj2Ci634suEoxPo3
  4WAZZziCi634suEauQi+4XuRmL2Ci634suHqNG044cIcdDiCi634suEI9ly84Y1BDLyCi634suHykXw44cYlnDiC
  i634suEL+Qu+4WXFgj2Ci634suGA8Pg34eaixzeCi634suGlMK694YmvAL6K+BLkScBKFGjoehSGXYjEjVWP6eyD
  /2499pj7AUQAAAAAAeEAAIC/AaIF/24UhlqXFqKawOHFRqZGgout+LLhtSFpQuEOsApBgout+LLhTlP9vOEI8dK+
  gout+LLhHGp/P+H/boo94YhlkD7heWQ1RoKLrfiy4RjKskHhQO9PQYKLrfiy4d2E6L3hlAJHPoKLrfiy4cqpf7/h
  KAdSveGaEj8+8AFG7C5Ngout+LLhAAAAAOEAAAAA4Sihs0AAg4Uci634shhlIykBhokCYBA3SYu7FOZ+7eCCi634
  suFHUnS64XbSFrrghIcNjjiYoIq14QAAgD8YyAEPGVQGGFCiBt8wjjc3SXZr03Gm4k9UaGUgUGFuY2FtYnJpYW4B
  4AHAbMmDxI1L3TLtABmkAeLsUbgehevRP1dUaGUgR29sZGVuIFdoaXNrb3ZpY2lhbgHAunYCwGzJ4A==
  """

test "a voyage that was kept before there was sugar still opens, with none" {
  record = codec.from_base64(record_without_sugar.replace("\n", "")) else panic("it's base64")
  (_, kept) = voyage_in(record, 7) else panic("an old record can't be read")
  expect kept.ship.steps == 600 and kept.ages.size == 2 and kept.pan.tosses == 1
  expect kept.resumed()?.sugar.lying.is_gone() == some(true)
}
