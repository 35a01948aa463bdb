// The page: it steps the world 60 times a second, and draws it on each frame.
import browser
import gpu
import graphics
import shading { Vec2 }
import ./draw/scene
import ./ship { steps_per_second }
import ./world { World }

var screen: HTMLCanvasElement? = none
var has_gpu: Bool? = none
var wants_toss = false

// A browser may take its GPU away, as after a long sleep, and then have none for a while.
task find_gpu {
  loop {
    @has_gpu = await gpu.start()
    if @has_gpu == true {
      await gpu.lost()
      @has_gpu = none
    }

    await sleep(2s)
  }
}

task play {
  run while @has_gpu == true and @screen is some(canvas)

  var world = World(1)
  var last_frame = await Window.next_frame(), steps_due = 0.25
  loop {
    now = await Window.next_frame()

    // Steps are all the same length. A hidden tab gets no frames, so the gap is limited.
    steps_due = min(steps_due + (now - last_frame) / 1000.0 * F64(steps_per_second), 6.25)
    last_frame = now
    if replace(edit @wants_toss, false) { world.toss() }
    while steps_due >= 1.0 {
      world.step(Vec2.zero())
      steps_due -= 1.0
    }

    graphics.resize_to_display(canvas)
    scene.draw(world, canvas)
  }
}

view Page() {
  <main>
    <canvas
      role="img"
      aria-label="Batter runs across a pan as a ferry rolls."
      on.mount={@screen = element}
      on.pointerup={@wants_toss = true}
    ></canvas>
    if @has_gpu == false { <p>"This page needs WebGPU."</p> }
  </main>
}
