// The page: a canvas that fills the window, with the ship's log on its wall.
import browser
import icons { Icon }
import ./helm
import ./logbook { Heading, LogButton }
import ./voyage

// The address `/?seed=12` sails voyage 12, and one with no seed sails a voyage at random.
view Page(seed: u32? = none) at "/" {
  var screen: HTMLCanvasElement? = none

  task play {
    run while voyage.has_gpu == true and @screen is some(canvas)
    restart on seed

    await voyage.sail(canvas, seed else u32(Random.below(10_000)))
  }

  <title>"Pancake Tides"</title>
  <main
    class="dark"
    on.keydown={helm.set_key(event.key, true)}
    on.keyup={helm.set_key(event.key, false)}
  >
    <canvas
      role="img"
      aria-label="A pancake country in a pan, washed by tides of batter as a ferry rolls."
      on.mount={@screen = element}
      on.pointerdown={helm.press(event)}
      on.pointermove={helm.move(event)}
      on.pointerup={if helm.release(event) { voyage.toss() }}
      on.pointercancel={_ = helm.release(event)}
    ></canvas>
    if voyage.has_gpu == false {
      <p class="notice">"This page needs WebGPU."</p>
    } else if voyage.report is some(report) {
      <Heading report={report}/>
      <Controls report={report}/>
    }
  </main>
}

view Controls(report: voyage.Report) {
  <div class="controls">
    <p class="hint">"Tap to toss the world. Drag to lean the ship."</p>
    <div class="row">
      <button class="primary" on.click={voyage.toss()}>
        <Icon name={icons.refresh_cw}/>"Toss"
      </button>
      <button on.click={voyage.add_butter()}><Icon name={icons.cuboid}/>"Butter"</button>
      <button aria-pressed={voyage.is_hurried} on.click={voyage.switch_pace()}>
        <Icon name={icons.fast_forward}/>"Hurry"
      </button>
      <LogButton key={report.seed} report={report}/>
    </div>
  </div>
}
