// The page: a canvas that fills the window, with the ship's log on its wall.
import browser
import ./logbook { Heading, LogButton }
import ./voyage

// The address `/?seed=12` sails voyage 12, and one with no seed sails a voyage at random.
view Page(seed: u32? = none) at "/" {
  var screen: HTMLCanvasElement? = none

  task play {
    run while voyage.has_gpu == true and @screen is some(canvas)
    restart on seed

    await voyage.sail(canvas, seed else u32(Random.below(10_000)))
  }

  <title>"Pancake Tides"</title>
  <main class="dark">
    <canvas
      role="img"
      aria-label="A pancake country in a pan, washed by tides of batter as a ferry rolls."
      on.mount={@screen = element}
      on.pointerup={voyage.toss()}
    ></canvas>
    if voyage.has_gpu == false {
      <p class="notice">"This page needs WebGPU."</p>
    } else if voyage.report is some(report) {
      <Heading report={report}/>
      <div class="controls">
        <div class="row"><LogButton key={report.seed} report={report}/></div>
      </div>
    }
  </main>
}
