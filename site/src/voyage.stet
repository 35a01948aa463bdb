// Sails one voyage at a time, and switches from one to the next.
import browser
import gpu
import router
import widgets/toasts
import ./display
import ./draw/portrait { portrait_of }
import ./helm
import ./keeper
import ./lag
import ./locker
import ./numbers { next_unkept }
import ./orders
import ./pace { Pace }
import ./report { Report }
import ./ship { minute_at }
import ./world { World }

// This is none unless a voyage is sailing.
pub var report: Report? = none

// `go_to` and `start_over_after` each begin a turn, which ends the one before. Work that has waited
// goes on only if it's still that work's turn.
var present_turn = 0

fn begin_turn() -> Int {
  @present_turn += 1
  @present_turn
}

fn is_over(turn: Int) -> Bool { @present_turn != turn }

fn is_on(turn: Int) -> Bool { not is_over(turn) and keeper.trouble is none }

fn can_sail(turn: Int) -> Bool { is_on(turn) and display.has_gpu == true }

pub fn last_sailed() -> u32 {
  (await locker.shelf()).first()?.seed else u32(Random.below(10_000))
}

// Keeps the present voyage, and then resumes or begins this one.
pub fn go_to(seed: u32) { sail(seed, begin_turn()) }

pub action sail_new() {
  skip if running

  router.push("/?seed={next_unkept(keeper.number, await locker.kept_numbers())}")
}

// Stops the present voyage without keeping it, and opens that number again once `eat` is done,
// unless the viewer has gone to a voyage meanwhile.
pub fn start_over_after(eat: fn()) {
  (seed, turn) = (keeper.number, begin_turn())
  keeper.interrupt(:being_eaten)
  await until not sail.running or is_over(turn)
  await eat()
  if not is_over(turn) { go_to(seed) }
}

// Stops at once, and keeps no more, as the page is left.
pub fn abandon() {
  sail.stop()
  keeper.interrupt(:page_left)
}

action sail(seed: u32, turn: Int) {
  queue if running

  // A tab that can't sail a voyage leaves it alone.
  await until (display.has_gpu == true and display.canvas is not none) or is_over(turn)
  canvas = display.canvas else return
  if is_over(turn) { return }
  await keeper.open(seed)

  loop {
    await until display.has_gpu == true or not is_on(turn)
    if not is_on(turn) { break }
    var world = embark(seed) else break

    // Otherwise the first toss would wait for these shaders.
    gpu.rehearse(() => { _ = portrait_of(world.pan) })
    await run(edit world, canvas, turn)
    if display.has_gpu == true { keeper.keep_on_leaving(world) }
  }

  @report = none
  await keeper.close()
}

fn embark(seed: u32) -> World? {
  orders.forget()
  keeper.note_setting_sail()
  lag.start_afresh()
  if not keeper.can_resume() { return World(seed) }
  world = try keeper.resume()
  toasts.show("Voyage {seed}, resumed in minute {minute_at(world.ship.steps)}")
  world
}

// Sails until the voyage is left or stopped, or the GPU is lost.
fn run(edit world: World, canvas: HTMLCanvasElement, turn: Int) {
  var pace = Pace()
  loop {
    frame = await next_frame(turn, pace.frame_time)
    if not can_sail(turn) { return }
    keeper.keep_if_due(world)

    now = frame else continue
    steps = pace.steps_for_frame(now) else continue
    for _ in 0..steps { step(edit world) }
    keeper.note_frame(pace.frame_time)

    latest = Report(world)
    if @report != latest { @report = latest }
    display.draw(world, canvas)
  }
}

// A hidden tab gets no frames, so this gives none if there's something else to do first.
fn next_frame(turn: Int, frame_time: F64) -> F64? {
  await race(
    () => some(await display.next_frame(frame_time)),
    () => {
      await until keeper.is_time_to_keep or not can_sail(turn)
      none
    },
  )
}

fn step(edit world: World) {
  orders.carry_out(edit world)
  for _ in 0..orders.speed {
    world.step(helm.lean)
    keeper.keep_if_posing(world)
  }
}
