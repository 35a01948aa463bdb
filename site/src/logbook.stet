// What the page says about the voyage: the present age, and the log of those before it.
import icons { Icon }
import widgets/dialog
import ./ages { Age, Picture, name_of_pan }
import ./album
import ./report { Report }
import ./shelf { Shelf }
import ./viewer { Viewer }
import ./voyage

pub view Heading(report: Report) {
  age = report.ages.last() else return

  <header class="age">
    <p class="eyebrow">"Pancake Tides · Age {age.number}"</p>
    <div aria-live="polite"><h1 key={age.number}>{age.name}</h1></div>
    <p class="conditions">
      "{report.weather.label}. Frying in {name_of_pan(report.pans_outgrown)}, {width(report.meters_across)} across."
    </p>
  </header>
}

// A no-break space keeps the unit with its number.
fn width(meters: F64) -> Text {
  if meters < 1.0 { return "{(meters * 100.0).to_fixed(0)}\u{a0}cm" }
  if meters < 1000.0 { return "{meters.to_fixed(1)}\u{a0}m" }
  km = meters / 1000.0
  if km < 1e6 { return "{km.to_fixed(1)}\u{a0}km" }
  if km < 1e100 { "{to_two_figures(km)}\u{a0}km" } else { "more than a googol\u{a0}km" }
}

const superscripts: List<Text> = ["⁰", "¹", "²", "³", "⁴", "⁵", "⁶", "⁷", "⁸", "⁹"]

fn to_two_figures(number: F64) -> Text {
  require number >= 100.0 and number.is_finite()

  digits = number.floor().without_exponent().cut('.').0
  rounded = ((digits[..3].to_int() else panic("those are digits")) + 5) / 10
  (tenths, power) = if rounded == 100 { (10, digits.size) } else { (rounded, digits.size - 1) }
  raised = "{power}".bytes.map(digit => superscripts[digit - '0']).join("")
  "{tenths / 10}.{tenths % 10}\u{a0}×\u{a0}10{raised}"
}

expect width(0.28) == "28\u{a0}cm"
  and width(2.14) == "2.1\u{a0}m"
  and width(1500.0) == "1.5\u{a0}km"

pub view LogButton(report: Report) {
  var is_open = false
  var enlarged: Int? = none

  <button on.click={@is_open = true}><Icon name={icons.scroll_text}/>"Log"</button>
  if @is_open {
    <dialog.Sheet
      class="log light"
      side={:left}
      aria-label="Ship's log"
      on.close={@is_open = false}
    >
      <header>
        <p class="bookplate"><Icon name={icons.anchor}/>"From the ferry's galley"</p>
        <h2>"The log of voyage {report.seed}"</h2>
      </header>
      <div class="row">
        <button on.click={@is_open = false}>"Close"</button>
        <button on.click={voyage.sail_new()}>"Sail a new voyage"</button>
      </div>
      <Shelf report={report} on.stay={@is_open = false}/>
      <h3>"The ages"</h3>
      <ol class="entries" reversed>
        for age in report.ages.reversed() {
          <Entry age={age} on.enlarge={@enlarged = age.number}/>
        }
      </ol>
    </dialog.Sheet>
  }
  if @enlarged is some(first) {
    <Viewer ages={report.ages} first={first} on.close={@enlarged = none}/>
  }
}

view Entry(age: Age, on.enlarge) {
  <li>
    <span class="margin">"Age" <b>{age.number}</b></span>
    <div><h4>{age.name}</h4><small>{entry_for(age)}</small></div>
    if age.picture is some(picture) and album.pictures.get(age.number) is some(file) {
      <figure>
        <button class="plain" on.click={on.enlarge()}>
          <img file={file} loading="lazy" alt="The land as age {age.number} ended"/>
        </button>
        <figcaption>{caption_for(picture)}</figcaption>
      </figure>
    } else if album.lost.has(age.number) {
      <p class="lost">"Its picture has been lost."</p>
    }
  </li>
}

pub fn caption_for(picture: Picture) -> Text {
  "In {name_of_pan(picture.pans_outgrown)}, {width(picture.meters_across)}"
}

fn entry_for(age: Age) -> Text {
  cause = match age.tosser {
    none => "The first ladleful"
    some(:cook) => "Tossed by the cook"
    some(:viewer) => "Tossed by you"
  }

  "{cause}, in minute {age.minute}. {age.weather.label}."
}
