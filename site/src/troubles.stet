// What the page says when a voyage isn't being kept in time, or can't be sailed here.
import ./keeper { Trouble }
import ./question { EatButton }
import ./voyage

// It shows over the log and the large picture too, since a reload there loses as much.
pub view Warning(words: Str) {
  <div>
    <div
      class="keeping-warning"
      role="alert"
      popover="manual"
      on.mount={Window.show_above_modals(element)}
    >
      {words}
    </div>
  </div>
}

pub view Stopped(seed: u32, trouble: Trouble) {
  <section class="stopped">
    <div class="stack" role="alert">
      match trouble {
        :unreadable => {
          <h1>"Voyage {seed} can't be read"</h1>
          <p>
            "What was kept of it is damaged, or the browser won't open it. It's been left as it is."
          </p>
        }
        :taken_over => {
          <h1>"Voyage {seed} has stopped here"</h1>
          <p>"Another tab has taken it over."</p>
        }
        :superseded => {
          <h1>"Voyage {seed} has stopped here"</h1>
          <p>"The browser has kept another copy of it, which this one mustn't replace."</p>
        }
      }
      <div class="row">
        if trouble == :unreadable {
          <button class="primary" on.click={voyage.sail_new()}>"Sail a new voyage"</button>
          <EatButton seed={seed}/>
        } else {
          <button class="primary" on.click={voyage.go_to(seed)}>"Sail it here"</button>
        }
      </div>
    </div>
  </section>
}
