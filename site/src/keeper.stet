// Keeps the voyage that this tab is sailing. All of its work is done beside the world's, on a copy.
import worker
import ./locker
import ./locks
import ./record { Label, record_of }
import ./world { KeptWorld, World }

// Why a voyage can't be sailed here. One is superseded if the browser turns out to have kept
// another copy, which this one didn't sail on from.
pub type Trouble = unreadable | taken_over | superseded

// The voyage that was opened last.
pub var number: u32 = 0
pub var trouble: Trouble? = none
pub var is_unkept = false

// The newest world that's off the GPU, whether or not it has been stored.
var latest: KeptWorld? = none
var has_news = false
var has_helm = false

// The label that this tab last found or stored, and the ship's clock when it last began to keep.
var known: Label? = none
var steps_taken: Int? = none
var last_kept_at: Moment? = none

// Takes a voyage over from any other tab, and reads what's kept of it.
pub fn open(seed: u32) {
  (@number, @trouble, @is_unkept, @has_helm) = (seed, none, false, false)
  (@latest, @known, @steps_taken) = (none, none, none)
  hold_helm(seed)
  await until @has_helm or not hold_helm.running

  // The other tab may be in the middle of storing, and what it stores is then what's read.
  _ = await locks.alone(seed, () => {
    match await locker.find(seed) {
      :nothing => {}
      :unreadable => @trouble = :unreadable
      :voyage(label, world) => (@known, @latest) = (label, world)
    }
  })
}

action hold_helm(seed: u32) {
  restart if running

  is_taken = await locks.take_helm(seed, () => {
    @has_helm = true
    await until not @has_helm
  })

  if is_taken and @trouble is none { @trouble = :taken_over }
}

// Waits for all that's being kept, and lets the voyage go.
pub fn close() {
  await until not fetch.running and not store.running
  hold_helm.stop()
}

pub fn can_resume() -> Bool { @latest is not none }

pub fn resume() -> World? {
  world = @latest?.resumed()
  if world is none { @trouble = :unreadable }
  world
}

// This returns at once. A world that hasn't moved is only stored again if the last try failed.
pub fn keep(world: World) {
  if replace(edit @steps_taken, world.ship.steps) != world.ship.steps {
    fetch(world)
  } else if @is_unkept {
    @has_news = true
    store()
  }
}

// Whatever was still on a lost GPU has gone with it.
pub fn forget_gpu() {
  fetch.stop()
  @steps_taken = none
}

action fetch(world: World) {
  queue if running

  @latest = await world.kept()
  @has_news = true
  store()
}

action store() {
  skip if running

  while replace(edit @has_news, false) {
    world = @latest else return
    label = Label(world, next_moment())
    record = await worker.run(() => record_of(label, world)) else record_of(label, world)
    if not await locks.alone(label.seed, () => await hand_in(label, record)) { @is_unkept = true }
  }
}

fn hand_in(label: Label, record: [u8]) {
  if @trouble is not none { return }
  match await locker.store(label, record, @known) {
    :kept => (@known, @is_unkept) = (label, false)
    :refused => @is_unkept = true
    :superseded => @trouble = :superseded
  }
}

// The shelf is in the order of these, so no two are the same.
fn next_moment() -> Moment {
  now = Clock.now()
  moment = if @last_kept_at is some(last) and last >= now { last + 1ms } else { now }
  @last_kept_at = moment
  moment
}

// Storage that doesn't answer is keeping nothing either.
task notice_delay {
  run while store.running

  await sleep(5s)
  @is_unkept = true
}
