import test_tabs { BrowserTab, css, wait }
import ./keeper { with_kept }
import ./seal { sealed }
import ./world { long_voyage }

with test_tabs

pub fn open_long_voyage(pans_outgrown: Int, ages: Int = 2) -> BrowserTab {
  tab = with_kept([long_voyage(pans_outgrown, ages)])
  tab.store_file("picture/7/{ages - 1}", sealed("a picture"))
  tab.visit("/?seed=7")
  wait(300ms)
  tab
}

test "the heading and a kept picture's caption give the width of a huge pan in two figures" {
  set_time_limit(20m)
  (pans_outgrown, across) = each(
    (76, "875995.8 km"),
    (77, "1.2 × 10⁶ km"),
    (387, "6.3 × 10⁴⁴ km"),
    (828, "7.9 × 10⁹⁹ km"),
    (829, "more than a googol km"),
    (3000, "more than a googol km"),
  )

  tab = open_long_voyage(pans_outgrown)
  expect tab.texts(css(".conditions"))[0].ends_with("shipyard, {across} across.")
  tab.click("Log")
  tab.click("The land as age 1 ended")
  expect tab.texts(css("figcaption, .viewer p"))
    == List.filled(2, "In something from the shipyard, {across}")
}
