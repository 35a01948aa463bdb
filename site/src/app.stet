// The page: a canvas that fills the window, with the ship's log on its wall.
import browser
import icons { Icon }
import router
import widgets/dialog
import widgets/toasts
import ./display
import ./heading { Heading }
import ./helm
import ./keeper
import ./lag
import ./locker
import ./locks
import ./logbook { LogButton }
import ./orders
import ./question { Question }
import ./report { Report }
import ./troubles { Stopped, Warning }
import ./voyage

// No voyage is deleted unless the viewer agrees, and only these three change what's stored. The
// browser's locks count as `Storage.call`.
claim before locker.eat(_) { dialog.confirm returned true }

claim never uses Storage.set_file except [
  locker.store,
  locker.sweep_pictures,
  locker.eat,
  locks.take_helm,
  locks.alone,
]

// A browser may freeze a page that's left, and thaw it at Back or Forward. By then its voyage may
// have sailed on or been eaten, so it must finish nothing that it began, and is loaded again.
task start_over_when_thawed {
  window.on_pagehide(_ => {
    question.ask.stop()
    voyage.abandon()
  })

  window.on_pageshow(event => if event.persisted { window.location.reload() })
  await until false
}

// The address `/?seed=12` sails voyage 12, and one with no seed goes on to the last that was
// sailed.
view Page(seed: u32? = none) at "/" {
  task play {
    restart on seed

    if seed is some(number) {
      voyage.go_to(number)
    } else {
      await until display.has_gpu == true
      router.replace("/?seed={await voyage.last_sailed()}")
    }
  }

  <title>"Pancake Tides"</title>
  <main
    class="dark"
    on.keydown={helm.set_key(event.key, true)}
    on.keyup={helm.set_key(event.key, false)}
  >
    <canvas
      role="img"
      aria-label="A pancake country in a pan, washed by tides of batter as a ferry rolls."
      on.mount={display.show_on(element)}
      on.pointerdown={helm.press(event)}
      on.pointermove={helm.move(event)}
      on.pointerup={if helm.release(event) { orders.toss() }}
      on.pointercancel={_ = helm.release(event)}
    ></canvas>
    if display.has_gpu == false {
      <p class="notice">"This page needs WebGPU."</p>
    } else if keeper.trouble is some(trouble) {
      <Stopped seed={keeper.number} trouble={trouble}/>
    } else if voyage.report is some(report) {
      <Heading report={report}/>
      <Controls report={report}/>
      if keeper.is_unkept {
        <Warning words="This voyage isn't being kept. Storage is full or refused."/>
      } else if lag.is_behind {
        <Warning words="Keeping is behind. A reload now could lose more than ten seconds."/>
      }
    }
    <Question/>
    <toasts.ToastList/>
  </main>
}

view Controls(report: Report) {
  <div class="controls">
    <p class="hint">"Tap to toss the world. Drag to lean the ship."</p>
    <div class="row">
      <button class="primary" on.click={orders.toss()}>
        <Icon name={icons.refresh_cw}/>"Toss"
      </button>
      <button on.click={orders.add_butter()}><Icon name={icons.cuboid}/>"Butter"</button>
      <button on.click={orders.add_sugar()}><Icon name={icons.snowflake}/>"Sugar"</button>
      <button aria-pressed={orders.is_hurried} on.click={orders.switch_pace()}>
        <Icon name={icons.fast_forward}/>"Hurry"
      </button>
      <LogButton key={report.seed} report={report}/>
    </div>
  </div>
}
