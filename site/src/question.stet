// Places the question about eating, so that no tap on the spot that raised it can answer it.
import browser
import widgets/dialog
import ./band { Band, room_beside }
import ./voyage

var in_sight = Band { top: 0, bottom: 0 }

// That's less than the window if it has been pinched to zoom in.
fn measure_window() {
  view_port = window.visual_viewport else return
  @in_sight = band_from(view_port.offset_top, view_port.height)
}

fn band_from(top: F64, height: F64) -> Band {
  Band { top: top.floor().to_int_clamped(), bottom: (top + height).ceil().to_int_clamped() }
}

pub view EatButton(seed: u32, ...button) {
  var own: HTMLElement? = none

  fn ask() {
    box = @own?.get_bounding_client_rect() else return
    measure_window()
    voyage.eat(seed, band_from(box.top, box.height))
  }

  <button ... on.mount={@own = element} on.click={ask()}>"Eat it"</button>
}

pub view Question() {
  live room = room_beside(voyage.eat_button, @in_sight)

  <div
    style.--room-top="{@room.top}px"
    style.--room-bottom="{@room.bottom}px"
    on.mount={window.on_resize(_ => measure_window())}
  >
    <dialog.ConfirmDialog/>
  </div>
}
