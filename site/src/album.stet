// The pictures of the present voyage's ages. Each is a JPEG, in a sealed file.
import browser
import ./draw/portrait { portrait_of, portrait_size }
import ./pan { Pan }
import ./seal { seal_size, sealed, unsealed }

// An hour has 120 pictures at most, so this leaves room in its 40 MB for the land and the log.
pub const most_picture_bytes = 300_000

// Both go by the age's number. A picture that's in neither is still being made or read.
pub var pictures = Map<Int, File>()
pub var lost = Set<Int>()

pub fn clear() {
  load.stop()
  (@pictures, @lost) = (Map(), Set())
}

// Reads the stored pictures of these ages, with the newest first, while the voyage sails.
pub action load(ages: List<Int>, files: Map<Int, File>) {
  restart if running

  for age in ages.reversed() {
    picture = if files.get(age) is some(file) { await picture_in(file) } else { none }
    if picture is some(whole) { @pictures[age] = whole } else { _ = @lost.add(age) }
  }
}

// The newest whole picture of a kept voyage, whose log has pictures up to an age.
pub fn latest_picture(files: Map<Int, File>, last_pictured: Int) -> File? {
  for age in files.keys().filter(age => age <= last_pictured).sorted().reversed() {
    if files.get(age) is some(file) and await picture_in(file) is some(whole) { return whole }
  }

  none
}

// This is none if the file is damaged.
fn picture_in(file: File) -> File? {
  bytes = try await Files.read_bytes(file)
  if unsealed(bytes) is none { none } else { without_seal(file) }
}

fn without_seal(file: File) -> File { Files.slice(file, seal_size, Files.size(file)) }

pub fn add(age: Int, file: File?) {
  if file is some(made) { @pictures[age] = without_seal(made) } else { _ = @lost.add(age) }
}

// A sealed picture of the pan, or none if the browser can't make one.
pub fn develop(pan: Pan) -> File? {
  pixels = await portrait_of(pan).read()
  jpeg = try (await jpeg_of(pixels) catch _ { return none })
  Files.from_bytes("picture", "image/jpeg", sealed(jpeg))
}

fn jpeg_of(pixels: [u32]) -> List<u8>? {
  claim if succeeds and result is some(jpeg) { jpeg.size <= most_picture_bytes }

  canvas = OffscreenCanvas(portrait_size, portrait_size)
  pen = try canvas.get_context("2d", will_read_frequently: true)
  pen.put_image_data(ImageData(Uint8ClampedArray(Uint32Array(pixels).buffer), portrait_size), 0, 0)
  for quality in [0.9, 0.7, 0.4, 0.1] {
    blob = await canvas.convert_to_blob(type: "image/jpeg", quality: quality)
    jpeg = (await blob.array_buffer()).list()
    if jpeg.size <= most_picture_bytes { return jpeg }
  }

  none
}
