// Keeps the voyage that this tab is sailing. A copy is fetched from the GPU and then stored, while
// the world sails on.
import tab
import worker
import ./ages { pictured }
import ./album
import ./locker
import ./locks
import ./record { Label, record_of }
import ./world { KeptWorld, World }

// A sudden end may lose ten seconds, and this leaves half of those for the storing.
const keep_every = 5s

// Frames that take this many milliseconds are each kept, since a fetch may have to wait for one.
const very_slow_frame = 1500.0

// Why a voyage can't be sailed here. One is superseded if the browser turns out to have kept
// another copy, which this one didn't sail on from.
pub type Trouble = unreadable | taken_over | superseded

// A world that's off the GPU, and when the voyage had got that far.
data Snapshot { world: KeptWorld, as_of: MonotonicTime }

// One voyage's keeping. `open` begins another, so none of this carries over.
data Keeping {
  seed: u32,
  trouble: Trouble? = none,
  has_helm: Bool = false,
  is_being_eaten: Bool = false,
  is_due: Bool = false,

  // When the voyage had got as far as it has now, and as far as its stored copy.
  sailed_at: MonotonicTime,
  stored_as_of: MonotonicTime,

  // The ship's clock when a fetch last began, and the newest copy, whether or not it's stored.
  steps_fetched: Int? = none,
  latest: Snapshot? = none,

  // What's waiting to be stored, and how storing is going.
  has_news: Bool = false,
  unstored_pictures: Map<Int, File> = Map(),
  is_handing_in: Bool = false,
  is_unkept: Bool = false,

  // The label that this tab last found or stored.
  known: Label? = none,
}

fn Keeping.new(seed: u32) -> Keeping {
  now = Clock.monotonic()
  Keeping { seed, sailed_at: now, stored_as_of: now }
}

// This is the voyage that was opened last.
var keeping = Keeping(0)

// This does carry over, since it orders one voyage against the next.
var last_kept_at: Moment? = none

pub live number = @keeping.seed
pub live trouble = @keeping.trouble
pub live is_unkept = @keeping.is_unkept
pub live stored_as_of = @keeping.stored_as_of
pub live is_fetching = fetch.running
pub live is_busy = fetch.running or store.running

// A keep that falls due during a fetch waits, and takes the world as it is then. So none pile up.
pub live is_time_to_keep = @keeping.is_due and not @is_fetching

// Takes a voyage over from any other tab, and reads what's kept of it.
pub fn open(seed: u32) {
  @keeping = Keeping(seed)
  album.clear()
  hold_helm(seed)
  await until @keeping.has_helm or not hold_helm.running

  // The other tab may be in the middle of storing, and what it stores is then what's read.
  _ = await locks.alone(seed, () => await take_out(seed))
}

fn take_out(seed: u32) {
  match await locker.find(seed) {
    :nothing => await locker.sweep_pictures(seed, [])

    // It begins afresh, and `may_replace` guards any voyage that's there after all.
    :refused => {}
    :unreadable => @keeping.trouble = :unreadable
    :voyage(label, world) => {
      @keeping.known = label
      @keeping.latest = Snapshot { world, as_of: @keeping.sailed_at }
      await locker.sweep_pictures(seed, pictured(world.ages))
      album.load(pictured(world.ages), await locker.picture_files(seed))
    }
  }
}

action hold_helm(seed: u32) {
  restart if running

  is_taken = await locks.take_helm(seed, () => {
    @keeping.has_helm = true
    await until not @keeping.has_helm
  })

  if is_taken and @trouble is none { @keeping.trouble = :taken_over }
}

pub fn can_resume() -> Bool { @keeping.latest is not none }

pub fn resume() -> World? {
  world = @keeping.latest?.world.resumed()
  if world is none { @keeping.trouble = :unreadable }
  world
}

// Waits for all that's being kept, and lets the voyage go.
pub fn close() {
  await until not @is_busy
  hold_helm.stop()
}

pub type Interruption = gpu_lost | being_eaten | page_left

// Gives up whatever hasn't left the GPU, and more besides if the cause calls for it.
pub fn interrupt(cause: Interruption) {
  fetch.stop()
  match cause {
    // The voyage will resume from the latest copy, and is fetched afresh from there.
    :gpu_lost => @keeping.steps_fetched = none

    // `close` then has no more to wait for than a copy that's already being stored.
    :being_eaten => @keeping.is_being_eaten = true

    // The page may be thawed long afterward, and mustn't finish anything then.
    :page_left => {
      store.stop()
      hold_helm.stop()
    }
  }
}

// These are all the times at which a voyage is kept: as it sets sail, every five seconds, when its
// tab is hidden, after a very slow frame, with each picture, and as it's left.
pub fn note_setting_sail() { @keeping.is_due = true }

task keep_regularly {
  loop {
    await sleep(keep_every)
    @keeping.is_due = true
  }
}

task keep_when_hidden {
  run while not tab.visible

  @keeping.is_due = true
}

pub fn note_frame(milliseconds: F64) {
  @keeping.sailed_at = Clock.monotonic()
  if milliseconds > very_slow_frame { @keeping.is_due = true }
}

pub fn keep_if_due(world: World) {
  if not @is_time_to_keep { return }
  @keeping.is_due = false
  keep(world)
}

pub fn keep_if_posing(world: World) {
  if world.is_posing() { keep(world, with_picture: true) }
}

pub fn keep_on_leaving(world: World) { keep(world) }

// This returns at once. A world that hasn't moved is only stored again if the last try failed.
fn keep(world: World, with_picture: Bool = false) {
  if @keeping.is_being_eaten { return }
  if with_picture or replace(edit @keeping.steps_fetched, world.ship.steps) != world.ship.steps {
    fetch(world, @keeping.sailed_at, with_picture)
  } else if @is_unkept {
    @keeping.has_news = true
    store()
  }
}

action fetch(world: World, as_of: MonotonicTime, with_picture: Bool) {
  queue if running

  picture = if with_picture { await album.develop(world.pan) } else { none }

  // Nothing waits after this, so a lost GPU can't part a picture from the log that tells of it.
  @keeping.latest = Snapshot { world: await world.kept(), as_of }
  if with_picture { album.add(world.ages.size, picture) }
  if picture is some(file) { @keeping.unstored_pictures[world.ages.size] = file }
  @keeping.has_news = true
  store()
}

action store() {
  skip if running

  while replace(edit @keeping.has_news, false) {
    Snapshot { world, as_of } = @keeping.latest else return
    (label, pictures) = (Label(world, next_moment()), @keeping.unstored_pictures)
    record = await worker.run(() => record_of(label, world)) else record_of(label, world)
    @keeping.is_handing_in = true
    if not await locks.alone(label.seed, () => await hand_in(label, record, pictures, as_of)) {
      @keeping.is_unkept = true
    }

    @keeping.is_handing_in = false
  }
}

fn hand_in(label: Label, record: [u8], pictures: Map<Int, File>, as_of: MonotonicTime) {
  if @trouble is not none { return }
  match await locker.store(label, record, pictures, @keeping.known) {
    :kept => {
      (@keeping.known, @keeping.is_unkept) = (label, false)
      @keeping.stored_as_of = as_of
      @keeping.unstored_pictures.retain((age, _) => not pictures.has(age))
    }
    :refused => @keeping.is_unkept = true
    :superseded => @keeping.trouble = :superseded
  }
}

// The shelf is in the order of these, so no two are the same.
fn next_moment() -> Moment {
  now = Clock.now()
  moment = if @last_kept_at is some(last) and last >= now { last + 1ms } else { now }
  @last_kept_at = moment
  moment
}

// Storage that doesn't answer is keeping nothing either. The seconds are counted one by one, since
// a slow GPU can hold the whole page up for several, and that's no fault of the storage.
task notice_delay {
  run while @keeping.is_handing_in

  for _ in 0..5 { await sleep(1s) }
  @keeping.is_unkept = true
}
