// The log's shelf of kept voyages, with the last sailed first.
import ./album
import ./keeper
import ./locker { Shelved }
import ./ship { minute_at }
import ./voyage { Report }

// `on.stay` is sent if the voyage that's chosen is the present one.
pub view Shelf(report: Report, on.stay) {
  var voyages: List<Shelved> = []
  var pictures = Map<u32, File>()

  task read {
    run while not voyage.eat.running

    @voyages = (await locker.shelf()).filter(other => other.seed != report.seed)
    for other in @voyages {
      last_pictured = other.label?.last_pictured else continue
      picture = await album.latest_picture(await locker.picture_files(other.seed), last_pictured)
      if picture is some(file) { @pictures[other.seed] = file }
    }
  }

  age = report.ages.last() else return
  newest = album.pictures.keys().max() else 0

  <h3>"The shelf · {(@voyages.size + 1).with_noun("voyage", "voyages")}"</h3>
  <ul class="shelf" tabindex="-1">
    <Plate seed={report.seed} picture={album.pictures.get(newest)} is_present on.choose={on.stay()}>
      <Progress number={age.number} name={age.name} minute={report.minute}/>
      if keeper.is_unkept { <span class="lost">"It isn't being kept."</span> }
    </Plate>
    for other in @voyages {
      <Plate seed={other.seed} picture={@pictures.get(other.seed)}>
        if other.label is some(label) {
          <Progress
            number={label.age_number}
            name={label.age_name}
            minute={minute_at(label.steps)}
          />
        } else {
          <span class="lost">"It can't be read."</span>
        }
      </Plate>
    }
  </ul>
}

view Plate(seed: u32, picture: File?, children: view(), is_present: Bool = false, on.choose) {
  <li>
    <a href="/?seed={seed}" aria-current={if is_present { "page" }} on.click={on.choose()}>
      <span class="plate">
        if picture is some(file) { <img file={file} loading="lazy" alt=""/> }
      </span>
      <strong id="voyage-{seed}">"Voyage {seed}"</strong>
      children()
    </a>
    <button class="small" aria-describedby="voyage-{seed}" on.click={voyage.eat(seed)}>
      "Eat it"
    </button>
  </li>
}

view Progress(number: Int, name: Str, minute: Int) {
  <em>{name}</em>
  <span>"Age {number}, minute {minute}"</span>
}
