import ../bubble { Bubble }
import ../butter { Pat }
import ../testing/portraits { shows_crust, shows_iron, shows_syrup }

const size = 110

fn pixels_of(pan: Pan) -> List<u32> { portrait_of(pan, size: size).items() }

test "a portrait shows the island on bare iron, whatever sea and butter are in the pan" {
  var pan = Pan(7)
  dry = pixels_of(pan)
  expect shows_crust(dry, vec2(0, 0)) and shows_iron(dry, vec2(-0.75, 0))

  pan.fill_ladle()
  pan.pour(Vec2.zero(), 1)
  pan.creep([Pat { spot: vec2(0.2, 0), angle: 0 }], Vec2.zero())
  pan.flow(vec2(0.2, 0))
  expect pixels_of(pan) == dry
}

test "a lake shows as it lies in the pan, and only while its face is up" {
  var pan = Pan(7)
  lake = vec2(0.3, 0.1)
  pan.burst(Bubble { spot: lake, radius: 0.07 })
  expect shows_syrup(pixels_of(pan), lake) and not shows_syrup(pixels_of(pan), -lake)

  pan.land(Vec2.zero(), 0.4)
  expect shows_crust(pixels_of(pan), pan.to_picture(lake * vec2(1, -1)))

  // It has turned by the difference between the two twists.
  pan.land(Vec2.zero(), 1.9)
  expect shows_syrup(pixels_of(pan), lake.rotate(direction(1.5)))
  expect not shows_syrup(pixels_of(pan), lake)
}
