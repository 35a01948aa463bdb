// The little sieve, which comes in from the right and is shaken from one new range to the other.
import gpu
import graphics { RenderPass }
import shading { Rgba, Vec2, noise, sin, smoothstep, vec2 }
import ../sugar { first_snow_at, sieve_gone_at }
import ../world { World }
import ./chart { Chart }
import ./crockery { enamel, steel }
import ./flurries { Flurry, draw_flurries }
import ./land { powder }
import ./layout { Layout }
import ./paint {
  ball_normal, coat, from_line, gleam, inside, lit, normal_of, shadow, shadow_cast, stamp,
}

const hoop_radius = 0.15
const handle_way = vec2(0.96, 0.28)

// The sieve is held high, so it's seen a little way off from where its sugar lands.
const held_at = vec2(0.1, -0.2)

// It's shaken from `first_snow_at` until it turns to go.
const falling_steps = 20
const last_shake_at = sieve_gone_at - falling_steps

// `steps` are since the press. `staying` falls from 1 to 0 as a toss sends it away.
pub data Sieve { center: Vec2, steps: Int, staying: F32 }

pub fn Sieve.in_galley(layout: Layout, world: World) -> Sieve? {
  snow = if world.cook.flight is none { world.sugar.lying } else { world.sugar.shaken_off }
  if not snow.is_sifting() { return none }
  (steps, staying) = (F32(snow.steps), smoothstep(0.2, 0, world.cook.flight?.progress() else 0))
  nearness = smoothstep(0, first_snow_at, steps) * smoothstep(sieve_gone_at, last_shake_at, steps)
  away = layout.from_window(vec2(1, 0.45)) + vec2(0.3, 0)
  center = away.mix(target_at(world, steps) + held_at, nearness * staying)
  Sieve { center, steps: snow.steps, staying }
}

pub fn draw_sieve(edit pass: RenderPass, layout: Layout, world: World, chart: Chart) {
  sieve = Sieve.in_galley(layout, world) else return
  draw_flurries(edit pass, gpu.Buffer.of(sieve.falling_sugar(world)))

  (center, pan_center) = (sieve.center, world.cook.pan_shift)
  left = smoothstep(sieve_gone_at + 60, 0, F32(sieve.steps))
  stamp(edit pass, center + handle_way * 0.3, 0.5, offset => {
    at = offset + handle_way * 0.3
    sieve_at(at, left, chart.snow_at(center + at - pan_center))
  })
}

// Where in the picture the sugar lands, if it leaves the sieve this long after the press.
fn target_at(world: World, steps: F32) -> Vec2 {
  ranges = world.pan.ranges
  swept = smoothstep(first_snow_at, last_shake_at, steps)
  spot = ranges[ranges.size - 1].summit.mix(ranges[0].summit, swept)
  world.cook.pan_shift + world.pan.to_picture(spot) + handle_way * (sin(steps * 0.6) * 0.025)
}

// A flurry leaves the sieve in each step, and fans out as it falls.
fn Sieve.falling_sugar(self, world: World) -> List<Flurry> {
  var flurries = List<Flurry>()
  for shaken_at in max(@steps - falling_steps, first_snow_at)..min(@steps, last_shake_at) {
    fallen = F32(@steps - shaken_at) / falling_steps
    flurries.push(Flurry {
      center: target_at(world, F32(shaken_at)) + held_at * (1 - fallen),
      radius: hoop_radius + fallen * 0.2,
      thickness: smoothstep(1, 0.6, fallen) * @staying * 0.09,
      pattern: F32(shaken_at),
    })
  }

  flurries
}

// `left` is how much sugar is heaped on the mesh, and `snow` how much lies below.
fn sieve_at(at: Vec2, left: F32, snow: F32) -> Rgba {
  out = at.length()
  below = shadow((at - shadow_cast * 0.12).length() - hoop_radius * 0.8, 0.06, 0.3, snow: snow)

  wires = (at.rotate(vec2(0.8, 0.6)) * (260 + out * 500)).map(sin)
  weave = 0.45 + smoothstep(0, 0.7, max(wires.x, wires.y)) * 0.55
  mesh = coat(below, steel(ball_normal(at / hoop_radius * -0.8)), inside(out - hoop_radius) * weave)

  lumps = vec2(noise(at * 70), noise(at * 70 + 9)) - 0.5
  past_heap = out - hoop_radius * (0.3 + left * 0.45) + lumps.x * 0.03
  heaped =
    coat(mesh, powder(normal_of(lumps * 0.9 - at * 7), 0), smoothstep(0.01, -0.01, past_heap))

  from_stem = from_line(at, handle_way * hoop_radius, handle_way * 0.4)
  from_hoop = at - at.normalize_or_zero() * hoop_radius
  from_wire = if from_stem.length() < from_hoop.length() { from_stem } else { from_hoop }
  hooped = coat(heaped, steel(ball_normal(from_wire / 0.015)), inside(from_wire.length() - 0.013))

  from_grip = from_line(at, handle_way * 0.36, handle_way * 0.68)
  normal = ball_normal(from_grip / 0.034)
  coat(hooped, lit(enamel, normal) + gleam(normal, 40) * 0.4, inside(from_grip.length() - 0.031))
}
