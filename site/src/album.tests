import test_tabs { BrowserTab, css, wait }
import ./testing/page {
  ages_shown, file_of, is_in_age, kept_world, open_page, sail_tiny_voyage, toasts_of,
}

with test_tabs

// A voyage in age 3, whose first two ages have pictures.
fn sail_for_two_pictures() -> BrowserTab {
  tab = sail_tiny_voyage()
  tab.click("Hurry")
  tab.click("Toss")
  wait(8s)
  tab.click("Toss")
  wait(1s)
  tab.click("Hurry")
  tab
}

test "a real pan's picture is in the log after a toss, and is the same after a reload in midair" {
  set_time_limit(20m)
  tab = open_page("/?seed=7")
  wait(200ms)
  tab.click("Toss")
  wait(200ms)
  picture = file_of(tab, "picture/7/1")
  expect unsealed(picture) is some(jpeg) and jpeg.starts_with([0xff, 0xd8])
  expect 50_000 < picture.size < most_picture_bytes and kept_world(tab, 7).cook.flight is not none

  tab.reload()
  wait(300ms)
  tab.click("Log")
  expect ages_shown(tab) == [1] and file_of(tab, "picture/7/1") == picture
  expect tab.texts(css("figcaption")) == ["In the skillet, 28 cm"]
}

test "a damaged or missing picture costs only that picture" {
  set_time_limit(20m)
  tab = sail_for_two_pictures()
  wait(5s)
  var damaged = file_of(tab, "picture/7/1")
  damaged[damaged.size / 2] ^= 1
  tab.store_file("picture/7/1", if each(true, false) { some(damaged) } else { none })
  tab.reload()
  wait(300ms)
  expect toasts_of(tab) == ["Voyage 7, resumed in minute 1"] and is_in_age(tab, 3)
  tab.click("Log")
  expect ages_shown(tab) == [2] and tab.texts(css(".lost")) == ["Its picture has been lost."]
}

test "pictures that are made while storage is full are kept once it's freed" {
  set_time_limit(20m)
  tab = sail_tiny_voyage()
  tab.set_storage_full(true)
  tab.click("Toss")
  wait(6s)
  expect tab.stored_file("picture/7/1") is none
  tab.set_storage_full(false)
  wait(5s)
  tab.reload()
  wait(300ms)
  tab.click("Log")
  expect ages_shown(tab) == [1] and is_in_age(tab, 2)
}

test "a picture that the kept log doesn't tell of is neither shown nor left taking up room" {
  set_time_limit(20m)
  tab = sail_tiny_voyage()
  for key in ["picture/7/1", "picture/77/1"] { tab.store_file(key, sealed("stray")) }
  tab.reload()
  wait(300ms)
  tab.click("Log")
  expect ages_shown(tab) == [] and tab.stored_file("picture/7/1") is none
  expect tab.stored_file("picture/77/1") is not none
}
