// The words on the wall: the present age, the weather and the pan.
import ./ages { name_of_pan }
import ./report { Report }
import ./width { width_in_words }

pub view Heading(report: Report) {
  age = report.ages.last() else return
  (pan, width) = (name_of_pan(report.pans_outgrown), width_in_words(report.meters_across))

  <header class="age">
    <p class="eyebrow">"Pancake Tides · Age {age.number}"</p>
    <div aria-live="polite"><h1 key={age.number}>{age.name}</h1></div>
    <p class="conditions">"{report.weather.label}. Frying in {pan}, {width} across."</p>
  </header>
}
