// The log's shelf of kept voyages, with the last sailed first.
import browser
import icons { Icon }
import ./album
import ./keeper
import ./locker { Shelved }
import ./question { EatButton }
import ./report { Report }
import ./ship { minute_at }

// `on.stay` is sent if the voyage that's chosen is the present one.
pub view Shelf(report: Report, on.stay) {
  var voyages: List<Shelved> = []
  var pictures = Map<u32, File>()

  task read {
    run while not question.ask.running

    @voyages = (await locker.shelf()).filter(other => other.seed != report.seed)
    for other in @voyages {
      last_pictured = other.label?.last_pictured else continue
      picture = await album.latest_picture(await locker.picture_files(other.seed), last_pictured)
      if picture is some(file) { @pictures[other.seed] = file }
    }
  }

  age = report.ages.last() else return
  newest = album.pictures.keys().max() else 0

  <h3>"The shelf · {(@voyages.size + 1).with_noun("voyage", "voyages")}"</h3>
  <Slider>
    <Plate seed={report.seed} picture={album.pictures.get(newest)} is_present on.choose={on.stay()}>
      <Progress number={age.number} name={age.name} minute={report.minute}/>
      if keeper.is_unkept { <span class="lost">"It isn't being kept."</span> }
    </Plate>
    for other in @voyages {
      <Plate seed={other.seed} picture={@pictures.get(other.seed)}>
        if other.label is some(label) {
          <Progress
            number={label.age_number}
            name={label.age_name}
            minute={minute_at(label.steps)}
          />
        } else {
          <span class="lost">"It can't be read."</span>
        }
      </Plate>
    }
  </Slider>
}

// The shelf's padding, in pixels.
const end_gap = 16.0

// A row of plates that slides. Over each end is a button that says how many more are that way.
view Slider(children: view()) {
  var row: HTMLElement? = none
  var to_left = 0
  var to_right = 0

  // A plate counts if any of it is out of sight, beyond what rounding can hide.
  fn count_hidden() {
    list = @row else return
    shown = list.get_bounding_client_rect()
    plates = list.children.map(plate => plate.get_bounding_client_rect())
    @to_left = plates.count(plate => plate.left < shown.left - 1.0)
    @to_right = plates.count(plate => plate.right > shown.right + 1.0)
  }

  fn watch(list: HTMLElement) {
    @row = list
    ResizeObserver(_ => count_hidden()).observe(list)
    MutationObserver(_ => count_hidden()).observe(list, child_list: true)
  }

  // The first plate that's hidden on that side goes to the other end, so that none is skipped.
  fn slide(is_to_right: Bool) {
    list = @row else return
    place = if is_to_right { list.children.size - @to_right } else { @to_left - 1 }
    next = list.children.get(place)?.get_bounding_client_rect() else return
    shown = list.get_bounding_client_rect()
    list.scroll_by(
      left: if is_to_right {
        next.left - shown.left - end_gap
      } else {
        next.right - shown.right + end_gap
      }
    )
  }

  // This takes the focus when a button goes, at the end of the row.
  <div class="slider" tabindex="-1">
    <div class="more">
      if @to_left > 0 {
        <button aria-label="{@to_left} more to the left" on.click={slide(false)}>
          <Icon name={icons.chevron_left}/>"{@to_left} more"
        </button>
      }
      if @to_right > 0 {
        <button class="end" aria-label="{@to_right} more to the right" on.click={slide(true)}>
          "{@to_right} more"<Icon name={icons.chevron_right}/>
        </button>
      }
    </div>
    <ul class="shelf" tabindex="-1" on.mount={watch(element)} on.scroll={count_hidden()}>
      children()
    </ul>
  </div>
}

view Plate(seed: u32, picture: File?, children: view(), is_present: Bool = false, on.choose) {
  <li>
    <a href="/?seed={seed}" aria-current={if is_present { "page" }} on.click={on.choose()}>
      <span class="plate">
        if picture is some(file) { <img file={file} loading="lazy" alt=""/> }
      </span>
      <strong id="voyage-{seed}">"Voyage {seed}"</strong>
      children()
    </a>
    <EatButton seed={seed} class="small" aria-describedby="voyage-{seed}"/>
  </li>
}

view Progress(number: Int, name: Str, minute: Int) {
  <em>{name}</em>
  <span>"Age {number}, minute {minute}"</span>
}
