// The browser's storage, where each voyage has a file under its number.
import ./record { Label, Stored, label_in, label_size, may_replace, voyage_in }
import ./world { KeptWorld }

const voyage_prefix = "voyage/"

fn key_of(seed: u32) -> Text { "{voyage_prefix}{seed}" }

pub type Found = nothing | unreadable | voyage(Label, KeptWorld)

// A browser that refuses all access has nothing to resume. If it turns out to have had a voyage
// after all, `store` won't replace that.
pub fn find(seed: u32) -> Found {
  file = match await Storage.get_file(key_of(seed)) {
    :found(found) => found
    :missing => return :nothing
    :failed(_) => return if (await voyage_files()).has(seed) { :unreadable } else { :nothing }
  }

  record = await Files.read_bytes(file) else return :unreadable
  (label, world) = voyage_in(record, seed) else return :unreadable
  :voyage(label, world)
}

pub type Outcome = kept | refused | superseded

// `known` is the label that this tab last found or stored.
pub fn store(label: Label, record: [u8], known: Label?) -> Outcome {
  claim before put(_, _) { may_replace(known: known, next: label) returned true }

  stored = await look_up(label.seed) else return :refused
  if not may_replace(stored, known, label) { return :superseded }
  if await put(key_of(label.seed), record) { :kept } else { :refused }
}

fn put(key: Str, bytes: [u8]) -> Bool {
  await Storage.set_file(key, Files.from_bytes("kept", "application/octet-stream", bytes))
}

// These two are none if the browser won't say.
fn look_up(seed: u32) -> Stored? {
  match await Storage.get_file(key_of(seed)) {
    :found(file) => await read_label(file, seed)
    :missing => Stored.nothing
    :failed(_) => none
  }
}

fn read_label(file: File, seed: u32) -> Stored? {
  start = try await Files.read_bytes(Files.slice(file, 0, label_size))
  if label_in(start, seed) is some(label) { Stored.labeled(label) } else { Stored.damaged }
}

// A kept voyage has no label if that can't be read.
pub data Shelved { key seed: u32, label: Label? }

// The kept voyages, with the last sailed first.
pub fn shelf() -> List<Shelved> {
  var voyages = List<Shelved>()
  for seed, file in await voyage_files() {
    label = if await read_label(file, seed) is some(:labeled(found)) { some(found) } else { none }
    voyages.push(Shelved { seed, label })
  }

  voyages.sorted_by(voyage => voyage.label?.kept_at.ms() else 0).reversed()
}

fn voyage_files() -> Map<u32, File> {
  var files = Map<u32, File>()
  for (key, file) in await Storage.files(voyage_prefix) else [] {
    number = key[voyage_prefix.size..].to_int() else continue
    if u32.of(number) is some(seed) { files[seed] = file }
  }

  files
}
