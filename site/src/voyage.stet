// The page's state: it runs the world, passes on what the viewer asks for and reports what happens.
import browser
import gpu
import router
import widgets/dialog
import widgets/toasts
import ./band { Band }
import ./display
import ./draw/portrait { portrait_of }
import ./helm
import ./keeper
import ./lag
import ./locker
import ./locks
import ./numbers { next_unkept }
import ./orders
import ./pace { Pace }
import ./report { Report }
import ./ship { minute_at }
import ./world { World }

pub var report: Report? = none

// Where the button was that raised the latest question about eating.
pub var eat_button = Band { top: 0, bottom: 0 }

// Each call of `go_to` has a turn, which ends at the next call.
var turns = 0

// A browser may freeze a page that's left, and thaw it at Back or Forward. By then its voyage may
// have sailed on or been eaten, so it must finish nothing that it began, and is loaded again.
task start_over_when_thawed {
  window.on_pagehide(_ => {
    sail.stop()
    eat.stop()
    keeper.interrupt(:page_left)
  })

  window.on_pageshow(event => if event.persisted { window.location.reload() })
  await until false
}

pub fn last_sailed() -> u32 {
  (await locker.shelf()).first()?.seed else u32(Random.below(10_000))
}

// Keeps the present voyage, and then resumes or begins this one.
pub fn go_to(seed: u32) {
  @turns += 1
  sail(seed, @turns)
}

pub action sail_new() {
  skip if running

  router.push("/?seed={next_unkept(keeper.number, await locker.kept_numbers())}")
}

// Asks first. Eating the present voyage begins that number afresh.
pub action eat(seed: u32, button: Band) {
  queue if running

  @eat_button = button
  is_agreed = await dialog.confirm(
    "Eat voyage {seed}?",
    detail: "Its country, its log and its pictures will be gone for good.",
    accept: "Eat it",
    decline: "Keep it",
    is_destructive: true,
  )
  if not is_agreed { return }

  is_present = seed == keeper.number
  if is_present {
    @turns += 1
    keeper.interrupt(:being_eaten)
  }

  turn = @turns
  await until not is_present or not sail.running or @turns != turn

  // A tab that's sailing it has to stop, or it would keep it again.
  _ = await locks.take_helm(seed, () => {})
  is_allowed = await locks.alone(seed, () => {
    if not await locker.eat(seed) { report_uneaten(seed) }
  })

  if not is_allowed { report_uneaten(seed) }
  if is_present and @turns == turn { go_to(seed) }
}

fn report_uneaten(seed: u32) {
  toasts.show("The browser wouldn't delete voyage {seed}.", kind: :error)
}

fn is_on(turn: Int) -> Bool { @turns == turn and keeper.trouble is none }

action sail(seed: u32, turn: Int) {
  queue if running

  // A tab that can't sail a voyage leaves it alone.
  await until (display.has_gpu == true and display.canvas is not none) or @turns != turn
  canvas = display.canvas else return
  if @turns != turn { return }
  await keeper.open(seed)

  loop {
    await until display.has_gpu == true or not is_on(turn)
    if not is_on(turn) { break }
    var world = embark(seed) else break

    // Otherwise the first toss would wait for these shaders.
    gpu.rehearse(() => { _ = portrait_of(world.pan) })
    await run(edit world, canvas, turn)
    if display.has_gpu == true { keeper.keep_on_leaving(world) }
  }

  @report = none
  await keeper.close()
}

fn embark(seed: u32) -> World? {
  orders.forget()
  keeper.note_setting_sail()
  lag.start_afresh()
  if not keeper.can_resume() { return World(seed) }
  world = try keeper.resume()
  toasts.show("Voyage {seed}, resumed in minute {minute_at(world.ship.steps)}")
  world
}

// Sails until the voyage is left or stopped, or the GPU is lost.
fn run(edit world: World, canvas: HTMLCanvasElement, turn: Int) {
  var pace = Pace()
  loop {
    frame = await next_frame(turn, pace.frame_time)
    if not can_sail(turn) { return }
    keeper.keep_if_due(world)

    now = frame else continue
    steps = pace.steps_for_frame(now) else continue
    for _ in 0..steps { step(edit world) }
    keeper.note_frame(pace.frame_time)

    latest = Report(world)
    if @report != latest { @report = latest }
    display.draw(world, canvas)
  }
}

fn can_sail(turn: Int) -> Bool { is_on(turn) and display.has_gpu == true }

// A hidden tab gets no frames, so this gives none if there's something else to do first.
fn next_frame(turn: Int, frame_time: F64) -> F64? {
  await race(
    () => some(await display.next_frame(frame_time)),
    () => {
      await until keeper.is_time_to_keep or not can_sail(turn)
      none
    },
  )
}

fn step(edit world: World) {
  orders.carry_out(edit world)
  for _ in 0..orders.speed {
    world.step(helm.lean)
    keeper.keep_if_posing(world)
  }
}
