// The browser's storage, where each voyage has a file under its number, and one for each picture.
import ./record { Label, Stored, label_in, label_size, may_replace, voyage_in }
import ./world { KeptWorld }

const voyage_prefix = "voyage/"

fn key_of(seed: u32) -> Text { "{voyage_prefix}{seed}" }

fn picture_prefix(seed: u32) -> Text { "picture/{seed}/" }

pub type Found = nothing | refused | unreadable | voyage(Label, KeptWorld)

// It's `refused` if the browser won't even say whether it has the voyage.
pub fn find(seed: u32) -> Found {
  file = match await Storage.get_file(key_of(seed)) {
    :found(found) => found
    :missing => return :nothing
    :failed(_) => return if (await kept_numbers()).has(seed) { :unreadable } else { :refused }
  }

  record = await Files.read_bytes(file) else return :unreadable
  (label, world) = voyage_in(record, seed) else return :unreadable
  :voyage(label, world)
}

pub type Outcome = kept | refused | superseded

// `known` is the label that this tab last found or stored. The new pictures go first, so that no
// kept log tells of one that wasn't stored.
pub fn store(label: Label, record: [u8], pictures: Map<Int, File>, known: Label?) -> Outcome {
  claim before Storage.set_file(_, _) { may_replace(known: known, next: label) returned true }

  stored = await look_up(label.seed) else return :refused
  if not may_replace(stored, known, label) { return :superseded }
  for age, picture in pictures {
    if not await Storage.set_file("{picture_prefix(label.seed)}{age}", picture) { return :refused }
  }

  file = Files.from_bytes("voyage", "application/octet-stream", record)
  if await Storage.set_file(key_of(label.seed), file) { :kept } else { :refused }
}

// A voyage's sealed pictures, by the numbers of their ages.
pub fn picture_files(seed: u32) -> Map<Int, File> { await numbered_files(picture_prefix(seed)) }

// A tab that ends suddenly can leave pictures that the kept log doesn't tell of. This removes any
// that aren't of these ages.
pub fn sweep_pictures(seed: u32, ages: [Int]) {
  for age, _ in await picture_files(seed) {
    if not ages.has(age) {
      _ = await Storage.set_file("{picture_prefix(seed)}{age}", none)
    }
  }
}

// Returns false if the browser refuses. The voyage goes first, so none is left without its
// pictures.
pub fn eat(seed: u32) -> Bool {
  if not await Storage.set_file(key_of(seed), none) { return false }
  await sweep_pictures(seed, [])
  true
}

// These two are none if the browser won't say.
fn look_up(seed: u32) -> Stored? {
  match await Storage.get_file(key_of(seed)) {
    :found(file) => await read_label(file, seed)
    :missing => Stored.nothing
    :failed(_) => none
  }
}

fn read_label(file: File, seed: u32) -> Stored? {
  start = try await Files.read_bytes(Files.slice(file, 0, label_size))
  if label_in(start, seed) is some(label) { Stored.labeled(label) } else { Stored.damaged }
}

// A kept voyage has no label if that can't be read.
pub data Shelved { key seed: u32, label: Label? }

// The kept voyages, with the last sailed first.
pub fn shelf() -> List<Shelved> {
  var voyages = List<Shelved>()
  for seed, file in await voyage_files() {
    label = if await read_label(file, seed) is some(:labeled(found)) { some(found) } else { none }
    voyages.push(Shelved { seed, label })
  }

  voyages.sorted_by(voyage => voyage.label?.kept_at.ms() else 0).reversed()
}

pub fn kept_numbers() -> List<u32> { (await voyage_files()).keys() }

fn voyage_files() -> Map<u32, File> {
  var files = Map<u32, File>()
  for number, file in await numbered_files(voyage_prefix) {
    if u32.of(number) is some(seed) { files[seed] = file }
  }

  files
}

fn numbered_files(prefix: Str) -> Map<Int, File> {
  var files = Map<Int, File>()
  for (key, file) in await Storage.files(prefix) else [] {
    if key.strip_prefix(prefix)?.to_int() is some(number) { files[number] = file }
  }

  files
}
