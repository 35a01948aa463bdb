// The ship's log: a button, and the book of voyages and ages that it opens.
import icons { Icon }
import widgets/dialog
import ./ages { Age }
import ./album
import ./large_picture { LargePicture, caption_for }
import ./report { Report }
import ./shelf { Shelf }
import ./voyage

pub view LogButton(report: Report) {
  var is_open = false
  var enlarged: Int? = none

  <button on.click={@is_open = true}><Icon name={icons.scroll_text}/>"Log"</button>
  if @is_open {
    <dialog.Sheet
      class="log light"
      side={:left}
      aria-label="Ship's log"
      on.close={@is_open = false}
    >
      <header>
        <p class="bookplate"><Icon name={icons.anchor}/>"From the ferry's galley"</p>
        <h2>"The log of voyage {report.seed}"</h2>
      </header>
      <div class="row">
        <button on.click={@is_open = false}>"Close"</button>
        <button on.click={voyage.sail_new()}>"Sail a new voyage"</button>
      </div>
      <Shelf report={report} on.stay={@is_open = false}/>
      <h3>"The ages"</h3>
      <ol class="entries" reversed>
        for age in report.ages.reversed() {
          <Entry age={age} on.enlarge={@enlarged = age.number}/>
        }
      </ol>
    </dialog.Sheet>
  }
  if @enlarged is some(first) {
    <LargePicture ages={report.ages} first={first} on.close={@enlarged = none}/>
  }
}

view Entry(age: Age, on.enlarge) {
  <li>
    <span class="margin">"Age" <b>{age.number}</b></span>
    <div><h4>{age.name}</h4><small>{entry_for(age)}</small></div>
    if age.picture is some(picture) and album.pictures.get(age.number) is some(file) {
      <figure>
        <button class="plain" on.click={on.enlarge()}>
          <img file={file} loading="lazy" alt="The land as age {age.number} ended"/>
        </button>
        <figcaption>{caption_for(picture)}</figcaption>
      </figure>
    } else if album.lost.has(age.number) {
      <p class="lost">"Its picture has been lost."</p>
    }
  </li>
}

fn entry_for(age: Age) -> Text {
  cause = match age.tosser {
    none => "The first ladleful"
    some(:cook) => "Tossed by the cook"
    some(:viewer) => "Tossed by you"
  }

  "{cause}, in minute {age.minute}. {age.weather.label}."
}
