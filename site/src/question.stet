// Asks before a voyage is eaten, where no tap on the spot that raised the question can answer it.
import browser
import widgets/dialog
import ./band { Band, room_beside }
import ./eating

// Where the button was that raised the latest question.
var raised_by = Band { top: 0, bottom: 0 }

// This is less than the window if it has been pinched to zoom in.
var in_sight = Band { top: 0, bottom: 0 }

// This runs until the voyage has been eaten or spared.
pub action ask(seed: u32, button: Band) {
  queue if running

  @raised_by = button
  is_agreed = await dialog.confirm(
    "Eat voyage {seed}?",
    detail: "Its country, its log and its pictures will be gone for good.",
    accept: "Eat it",
    decline: "Keep it",
    is_destructive: true,
  )

  if is_agreed { await eating.eat(seed) }
}

fn measure_window() {
  view_port = window.visual_viewport else return
  @in_sight = band_from(view_port.offset_top, view_port.height)
}

fn band_from(top: F64, height: F64) -> Band {
  Band { top: top.floor().to_int_clamped(), bottom: (top + height).ceil().to_int_clamped() }
}

pub view EatButton(seed: u32, ...button) {
  var own: HTMLElement? = none

  fn press() {
    box = @own?.get_bounding_client_rect() else return
    measure_window()
    ask(seed, band_from(box.top, box.height))
  }

  <button ... on.mount={@own = element} on.click={press()}>"Eat it"</button>
}

pub view Question() {
  live room = room_beside(@raised_by, @in_sight)

  <div
    style.--room-top="{@room.top}px"
    style.--room-bottom="{@room.bottom}px"
    on.mount={window.on_resize(_ => measure_window())}
  >
    <dialog.ConfirmDialog/>
  </div>
}
