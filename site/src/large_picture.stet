// The picture of an age, shown large.
import extra/zoomable { Zoomable }
import widgets/dialog
import ./ages { Age, Picture, name_of_pan }
import ./album
import ./width { width_in_words }

pub fn caption_for(picture: Picture) -> Text {
  "In {name_of_pan(picture.pans_outgrown)}, {width_in_words(picture.meters_across)}"
}

// `first` is the age to begin with. A key that's pressed in a dialog never reaches the helm.
pub view LargePicture(ages: [Age], first: Int, on.close) {
  var number = first
  live numbers = album.pictures.keys().sorted()
  live place = @numbers.find(@number) else 0

  fn step(by: Int) {
    if @numbers.get(@place + by) is some(next) { @number = next }
  }

  age = ages.get(@number - 1) else return
  picture = age.picture else return
  file = album.pictures.get(@number) else return

  <dialog.Dialog
    class="large-picture light"
    aria-label="Pictures of the ages"
    on.close={on.close()}
    on.keydown.left={step(-1)}
    on.keydown.right={step(1)}
  >
    <header aria-live="polite">
      <h2>"{age.number}. {age.name}"</h2>
      <p>{caption_for(picture)}</p>
    </header>
    <div class="mount">
      <Zoomable
        label="Picture"
        index={@place}
        count={@numbers.size}
        on.swipe={step(value - @place)}
      >
        <img file={file} alt="The land as age {age.number} ended"/>
      </Zoomable>
    </div>

    // A button that's really disabled would lose the focus, and the arrow keys with it.
    <div class="row">
      <button aria-disabled={@place == 0} on.click={step(-1)}>"Earlier"</button>
      <button aria-disabled={@place == @numbers.size - 1} on.click={step(1)}>"Later"</button>
      <button autofocus on.click={on.close()}>"Back to the log"</button>
    </div>
  </dialog.Dialog>
}
