// The page's state: it runs the world, passes on what the viewer asks for and reports what happens.
import browser
import gpu
import graphics
import router
import widgets/dialog
import widgets/toasts
import ./ages { Age }
import ./band { Band }
import ./draw/portrait { portrait_of }
import ./draw/scene
import ./helm
import ./keeper
import ./lag
import ./locker
import ./locks
import ./numbers { next_unkept }
import ./ship { minute_at, steps_per_second }
import ./weather { Weather }
import ./world { World }

// A hidden tab gets no frames, and a slow GPU few, so no frame makes up more steps than this.
const most_steps_behind = 6.25
const hurried_pace = 4

// A browser lets a few frames queue for the GPU, and a voyage can only be fetched after them all.
// So once frames take this many milliseconds, each waits for the work before it.
const slow_frame = 250.0

pub data Report {
  seed: u32,
  minute: Int,
  ages: List<Age>,
  weather: Weather,
  pans_outgrown: Int,
  meters_across: F64,
}

pub var has_gpu: Bool? = none
pub var report: Report? = none
pub var is_hurried = false

// Where the button was that raised the latest question about eating.
pub var eat_button = Band { top: 0, bottom: 0 }

var screen: HTMLCanvasElement? = none
var wants_toss = false
var wants_butter = false
var wants_sugar = false

// Each call of `go_to` has a turn, which ends at the next call.
var turns = 0

pub fn show_on(canvas: HTMLCanvasElement) { @screen = canvas }
pub fn toss() { @wants_toss = true }
pub fn add_butter() { @wants_butter = true }
pub fn add_sugar() { @wants_sugar = true }
pub fn switch_pace() { @is_hurried = not @is_hurried }

// A browser may take its GPU away, as after a long sleep, and then have none for a while.
task find_gpu {
  loop {
    @has_gpu = await gpu.start()
    if @has_gpu == true {
      await gpu.lost()
      @has_gpu = none
      keeper.interrupt(:gpu_lost)
    }

    await sleep(2s)
  }
}

// A browser may freeze a page that's left, and thaw it at Back or Forward. By then its voyage may
// have sailed on or been eaten, so it must finish nothing that it began, and is loaded again.
task start_over_when_thawed {
  window.on_pagehide(_ => {
    sail.stop()
    eat.stop()
    keeper.interrupt(:page_left)
  })

  window.on_pageshow(event => if event.persisted { window.location.reload() })
  await until false
}

pub fn last_sailed() -> u32 {
  (await locker.shelf()).first()?.seed else u32(Random.below(10_000))
}

// Keeps the present voyage, and then resumes or begins this one.
pub fn go_to(seed: u32) {
  @turns += 1
  sail(seed, @turns)
}

pub action sail_new() {
  skip if running

  router.push("/?seed={next_unkept(keeper.number, await locker.kept_numbers())}")
}

// Asks first. Eating the present voyage begins that number afresh.
pub action eat(seed: u32, button: Band) {
  queue if running

  @eat_button = button
  is_agreed = await dialog.confirm(
    "Eat voyage {seed}?",
    detail: "Its country, its log and its pictures will be gone for good.",
    accept: "Eat it",
    decline: "Keep it",
    is_destructive: true,
  )
  if not is_agreed { return }

  is_present = seed == keeper.number
  if is_present {
    @turns += 1
    keeper.interrupt(:being_eaten)
  }

  turn = @turns
  await until not is_present or not sail.running or @turns != turn

  // A tab that's sailing it has to stop, or it would keep it again.
  _ = await locks.take_helm(seed, () => {})
  is_allowed = await locks.alone(seed, () => {
    if not await locker.eat(seed) { report_uneaten(seed) }
  })

  if not is_allowed { report_uneaten(seed) }
  if is_present and @turns == turn { go_to(seed) }
}

fn report_uneaten(seed: u32) {
  toasts.show("The browser wouldn't delete voyage {seed}.", kind: :error)
}

fn is_on(turn: Int) -> Bool { @turns == turn and keeper.trouble is none }

action sail(seed: u32, turn: Int) {
  queue if running

  // A tab that can't sail a voyage leaves it alone.
  await until (@has_gpu == true and @screen is not none) or @turns != turn
  canvas = @screen else return
  if @turns != turn { return }
  await keeper.open(seed)

  loop {
    await until @has_gpu == true or not is_on(turn)
    if not is_on(turn) { break }
    var world = embark(seed) else break

    // Otherwise the first toss would wait for these shaders.
    gpu.rehearse(() => { _ = portrait_of(world.pan) })
    await run(edit world, canvas, turn)
    if @has_gpu == true { keeper.keep_on_leaving(world) }
  }

  @report = none
  await keeper.close()
}

fn embark(seed: u32) -> World? {
  (@wants_toss, @wants_butter, @wants_sugar) = (false, false, false)
  keeper.note_setting_sail()
  lag.start_afresh()
  if not keeper.can_resume() { return World(seed) }
  world = try keeper.resume()
  toasts.show("Voyage {seed}, resumed in minute {minute_at(world.ship.steps)}")
  world
}

// Sails until the voyage is left or stopped, or the GPU is lost.
fn run(edit world: World, canvas: HTMLCanvasElement, turn: Int) {
  var last_frame: F64? = none, frame_time = 0.0, steps_due = 0.25
  loop {
    frame = await next_frame(turn, is_slow: frame_time > slow_frame)
    if not is_on(turn) or @has_gpu != true { return }
    keeper.keep_if_due(world)

    now = frame else continue
    before = replace(edit last_frame, now) else continue
    frame_time = now - before
    steps_due = min(steps_due + frame_time / 1000.0 * F64(steps_per_second), most_steps_behind)
    while steps_due >= 1.0 {
      step(edit world)
      steps_due -= 1.0
    }

    keeper.note_frame(frame_time)
    publish(world)
    graphics.resize_to_display(canvas, most_pixels: 3_000_000)
    scene.draw(world, canvas)
  }
}

// A hidden tab gets no frames, so this gives none if there's something else to do first.
fn next_frame(turn: Int, is_slow: Bool) -> F64? {
  await race(
    () => {
      if is_slow { await let_gpu_catch_up() }
      some(await Window.next_frame())
    },
    () => {
      await until keeper.is_time_to_keep or not is_on(turn) or @has_gpu != true
      none
    },
  )
}

// A read is answered when all the work before it is done.
fn let_gpu_catch_up() {
  _ = await gpu.Buffer.of([u32(0)]).read()
  await until not keeper.is_fetching
}

fn step(edit world: World) {
  if replace(edit @wants_toss, false) { world.toss() }
  if replace(edit @wants_butter, false) { world.add_butter() }
  if replace(edit @wants_sugar, false) { world.add_sugar() }
  for _ in 0..(if @is_hurried { hurried_pace } else { 1 }) {
    world.step(helm.lean)
    keeper.keep_if_posing(world)
  }
}

fn publish(world: World) {
  latest = Report {
    seed: world.ship.seed,
    minute: minute_at(world.ship.steps),
    ages: world.ages,
    weather: Weather.of_wind(world.ship.wind),
    pans_outgrown: world.pan.pans_outgrown,
    meters_across: world.pan.meters_across(),
  }

  if @report != latest { @report = latest }
}
