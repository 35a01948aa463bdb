// The GPU, and the canvas that it draws on.
import browser
import gpu
import graphics
import ./draw/scene
import ./keeper
import ./world { World }

// A browser lets a few frames queue for the GPU, and a voyage can only be fetched after them all.
// So once frames take this many milliseconds, each waits for the work before it.
const slow_frame = 250.0

// This is none while the page is finding out.
pub var has_gpu: Bool? = none
pub var canvas: HTMLCanvasElement? = none

pub fn show_on(element: HTMLCanvasElement) { @canvas = element }

// A browser may take its GPU away, as after a long sleep, and then have none for a while.
task find_gpu {
  loop {
    @has_gpu = await gpu.start()
    if @has_gpu == true {
      await gpu.lost()
      @has_gpu = none
      keeper.interrupt(:gpu_lost)
    }

    await sleep(2s)
  }
}

// Returns the frame's time in milliseconds. `frame_time` is how long the one before it took.
pub fn next_frame(frame_time: F64) -> F64 {
  if frame_time > slow_frame { await let_gpu_catch_up() }
  await Window.next_frame()
}

// A read is answered when all the work before it is done.
fn let_gpu_catch_up() {
  _ = await gpu.Buffer.of([u32(0)]).read()
  await until not keeper.is_fetching
}

pub fn draw(world: World, element: HTMLCanvasElement) {
  graphics.resize_to_display(element, most_pixels: 3_000_000)
  scene.draw(world, element)
}
