// The page's state: it runs the world, passes on what the viewer asks for and reports what happens.
import browser
import gpu
import graphics
import ./ages { Age }
import ./draw/scene
import ./helm
import ./ship { steps_per_second }
import ./weather { Weather }
import ./world { World }

// A hidden tab gets no frames, and a slow GPU few, so no frame makes up more steps than this.
const most_steps_behind = 6.25
const hurried_pace = 4

pub data Report {
  seed: u32,
  ages: List<Age>,
  weather: Weather,
  pans_outgrown: Int,
  meters_across: F64,
}

pub var has_gpu: Bool? = none
pub var report: Report? = none
pub var is_hurried = false

var wants_toss = false
var wants_butter = false

pub fn toss() { @wants_toss = true }
pub fn add_butter() { @wants_butter = true }
pub fn switch_pace() { @is_hurried = not @is_hurried }

// A browser may take its GPU away, as after a long sleep, and then have none for a while.
task find_gpu {
  loop {
    @has_gpu = await gpu.start()
    if @has_gpu == true {
      await gpu.lost()
      @has_gpu = none
    }

    await sleep(2s)
  }
}

pub fn sail(canvas: HTMLCanvasElement, seed: u32) {
  var world = World(seed)
  var last_frame = await Window.next_frame(), steps_due = 0.25
  loop {
    now = await Window.next_frame()
    steps_due =
      min(steps_due + (now - last_frame) / 1000.0 * F64(steps_per_second), most_steps_behind)
    last_frame = now
    while steps_due >= 1.0 {
      step(edit world)
      steps_due -= 1.0
    }

    publish(world)
    graphics.resize_to_display(canvas, most_pixels: 3_000_000)
    scene.draw(world, canvas)
  }
}

fn step(edit world: World) {
  if replace(edit @wants_toss, false) { world.toss() }
  if replace(edit @wants_butter, false) { world.add_butter() }
  for _ in 0..(if @is_hurried { hurried_pace } else { 1 }) { world.step(helm.lean) }
}

fn publish(world: World) {
  latest = Report {
    seed: world.ship.seed,
    ages: world.ages,
    weather: Weather.of_wind(world.ship.wind),
    pans_outgrown: world.pan.pans_outgrown,
    meters_across: world.pan.meters_across(),
  }

  if @report != latest { @report = latest }
}
