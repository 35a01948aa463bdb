// Keeps the voyage that this tab is sailing. All of its work is done beside the world's, on a copy.
import tab
import worker
import ./ages { pictured }
import ./album
import ./lag
import ./locker
import ./locks
import ./record { Label, record_of }
import ./world { KeptWorld, World }

// Why a voyage can't be sailed here. One is superseded if the browser turns out to have kept
// another copy, which this one didn't sail on from.
pub type Trouble = unreadable | taken_over | superseded

// The voyage that was opened last.
pub var number: u32 = 0
pub var trouble: Trouble? = none
pub var is_unkept = false
pub live is_fetching = fetch.running

// The newest world that's off the GPU, whether or not it has been stored.
var latest: KeptWorld? = none
var latest_as_of = Clock.monotonic()
var has_news = false
var is_handing_in = false
var unstored_pictures = Map<Int, File>()
var has_helm = false
var is_condemned = false

// The label that this tab last found or stored, and the ship's clock when it last began to keep.
var known: Label? = none
var steps_taken: Int? = none
var last_kept_at: Moment? = none

// Takes a voyage over from any other tab, and reads what's kept of it.
pub fn open(seed: u32) {
  (@number, @trouble, @is_unkept, @has_helm) = (seed, none, false, false)
  (@latest, @known, @steps_taken, @unstored_pictures) = (none, none, none, Map())
  @is_condemned = false
  album.clear()
  hold_helm(seed)
  await until @has_helm or not hold_helm.running

  // The other tab may be in the middle of storing, and what it stores is then what's read.
  _ = await locks.alone(seed, () => await take_out(seed))
}

fn take_out(seed: u32) {
  match await locker.find(seed) {
    :nothing => await locker.sweep_pictures(seed, [])

    // It begins afresh, and `may_replace` guards any voyage that's there after all.
    :refused => {}
    :unreadable => @trouble = :unreadable
    :voyage(label, world) => {
      (@known, @latest) = (label, world)
      await locker.sweep_pictures(seed, pictured(world.ages))
      album.load(pictured(world.ages), await locker.picture_files(seed))
    }
  }
}

action hold_helm(seed: u32) {
  restart if running

  is_taken = await locks.take_helm(seed, () => {
    @has_helm = true
    await until not @has_helm
  })

  if is_taken and @trouble is none { @trouble = :taken_over }
}

// Waits for all that's being kept, and lets the voyage go.
pub fn close() {
  await until not fetch.running and not store.running
  hold_helm.stop()
}

// Lets the voyage go at once, and keeps no more of it.
pub fn abandon() {
  fetch.stop()
  store.stop()
  hold_helm.stop()
}

// The voyage is about to be eaten, so `close` needn't wait for any more of it to leave the GPU.
pub fn condemn() {
  @is_condemned = true
  fetch.stop()
}

pub fn can_resume() -> Bool { @latest is not none }

pub fn resume() -> World? {
  world = @latest?.resumed()
  if world is none { @trouble = :unreadable }
  world
}

// This returns at once. A world that hasn't moved is only stored again if the last try failed.
pub fn keep(world: World) {
  if @is_condemned { return }
  if replace(edit @steps_taken, world.ship.steps) != world.ship.steps {
    fetch(world, lag.sailed_at, with_picture: false)
  } else if @is_unkept {
    @has_news = true
    store()
  }
}

// Keeps a world whose age has just ended, along with a picture of it.
pub fn keep_with_picture(world: World) { fetch(world, lag.sailed_at, with_picture: true) }

// Whatever was still on a lost GPU has gone with it.
pub fn forget_gpu() {
  fetch.stop()
  @steps_taken = none
}

action fetch(world: World, as_of: MonotonicTime, with_picture: Bool) {
  queue if running

  picture = if with_picture { await album.develop(world.pan) } else { none }

  // Nothing waits after this, so a lost GPU can't part a picture from the log that tells of it.
  @latest = await world.kept()
  @latest_as_of = as_of
  if with_picture { album.add(world.ages.size, picture) }
  if picture is some(file) { @unstored_pictures[world.ages.size] = file }
  @has_news = true
  store()
}

action store() {
  skip if running

  while replace(edit @has_news, false) {
    world = @latest else return
    (label, pictures, as_of) = (Label(world, next_moment()), @unstored_pictures, @latest_as_of)
    record = await worker.run(() => record_of(label, world)) else record_of(label, world)
    @is_handing_in = true
    if not await locks.alone(label.seed, () => await hand_in(label, record, pictures, as_of)) {
      @is_unkept = true
    }

    @is_handing_in = false
  }
}

fn hand_in(label: Label, record: [u8], pictures: Map<Int, File>, as_of: MonotonicTime) {
  if @trouble is not none { return }
  match await locker.store(label, record, pictures, @known) {
    :kept => {
      (@known, @is_unkept) = (label, false)
      lag.note_stored(as_of)
      @unstored_pictures.retain((age, _) => not pictures.has(age))
    }
    :refused => @is_unkept = true
    :superseded => @trouble = :superseded
  }
}

// The shelf is in the order of these, so no two are the same.
fn next_moment() -> Moment {
  now = Clock.now()
  moment = if @last_kept_at is some(last) and last >= now { last + 1ms } else { now }
  @last_kept_at = moment
  moment
}

// Storage that doesn't answer is keeping nothing either. The seconds are counted one by one, since
// a slow GPU can hold the whole page up for several, and that's no fault of the storage.
task notice_delay {
  run while @is_handing_in

  for _ in 0..5 { await sleep(1s) }
  @is_unkept = true
}

// A hidden voyage stands still, so once it has been kept it falls no further behind.
task return_from_hiding {
  run while tab.visible

  if not fetch.running and not store.running { lag.start_afresh() }
}
