import test_tabs { css }
import ./testing/page { is_in_window, resume }
import ./world { long_voyage }

with test_tabs

test "the heading names the pan, and gives its width in centimeters, meters or kilometers" {
  set_time_limit(20m)
  (pans_outgrown, ending) = each(
    (4, "a dustbin lid, 88 cm"),
    (5, "the dinner gong, 1.2 m"),
    (13, "a piece of the car deck, 11.8 m"),
    (14, "something from the shipyard, 15.7 m"),
    (28, "something from the shipyard, 881.9 m"),
    (29, "something from the shipyard, 1.2 km"),
  )

  tab = resume(long_voyage(pans_outgrown, 2))
  expect tab.texts(css(".conditions"))[0].ends_with(". Frying in {ending} across.")
}

test "the heading and a kept picture's caption give the width of a huge pan in two figures" {
  set_time_limit(20m)
  (pans_outgrown, across) = each(
    (76, "875995.8 km"),
    (77, "1.2 × 10⁶ km"),
    (387, "6.3 × 10⁴⁴ km"),
    (828, "7.9 × 10⁹⁹ km"),
    (829, "more than a googol km"),
    (3000, "more than a googol km"),
  )

  tab = resume(long_voyage(pans_outgrown, 2))
  expect tab.texts(css(".conditions"))[0].ends_with("shipyard, {across} across.")
  tab.click("Log")
  tab.click("The land as age 1 ended")
  expect tab.texts(css("figcaption, .large-picture p"))
    == List.filled(2, "In something from the shipyard, {across}")
}

// Voyage 7 is in age 1553 after 24 hours, and in age 10866 after a week.
test "the age's name and the width are in the window, however long the voyage" {
  set_time_limit(20m)
  (pans_outgrown, ages) = each((76, 300), (387, 1553), (2716, 10866))
  tab = resume(long_voyage(pans_outgrown, ages))
  for (across, down) in [(320, 568), (390, 844), (568, 320), (960, 600)] {
    tab.resize(across, down)
    expect not tab.overflows_horizontally(css(".age, .age *"))
    expect tab.bounding_boxes(css(".age h1, .age p")).all(box => is_in_window(box, across, down))
    expect not tab.bounding_box(css(".conditions")).overlaps(tab.bounding_box(css(".controls")))
  }
}
