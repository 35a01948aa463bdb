import test_tabs { BrowserTab, css, wait }
import ./testing/page {
  ages_shown, file_of, is_in_age, is_warning, kept_seconds, kept_world, open_page, sail_tiny_voyage,
  toasts_of, with_kept,
}
import ./testing/worlds { record_for, tap_every }
import ./world { tiny_world }

with test_tabs

const unkept = "This voyage isn't being kept. Storage is full or refused."

test "a reload after 50 seconds resumes the voyage, and so does an address with no seed" {
  set_time_limit(20m)
  tab = sail_tiny_voyage()
  wait(49700ms)
  tab.reload()
  wait(300ms)
  expect toasts_of(tab) == ["Voyage 7, resumed in minute 1"] and is_in_age(tab, 2)
  expect 40.0 <= kept_seconds(tab, 7) <= 50.0

  for address in ["/", "/?seed=pancake", "/?seed=4294967296"] {
    tab.visit(address)
    wait(300ms)
    expect tab.address() == "/?seed=7" and is_in_age(tab, 2)
    expect toasts_of(tab) == ["Voyage 7, resumed in minute 1"]
  }

  wait(6s)
  expect toasts_of(tab) == []
}

test "a real pan comes back from storage to the GPU exactly, and a fresh one isn't called resumed" {
  set_time_limit(20m)
  tab = open_page("/?seed=7")
  wait(400ms)
  expect is_in_age(tab, 1) and toasts_of(tab) == []
  tab.hide()
  wait(100ms)
  (record, world) = (file_of(tab, "voyage/7"), kept_world(tab, 7))
  expect world.ship.steps > 0 and world.pan.cells.words.size == 4 * 320 * 320

  // It's kept afresh as it's resumed, from the GPU.
  wait(1m)
  tab.reload()
  tab.show()
  wait(150ms)
  expect file_of(tab, "voyage/7") != record and kept_world(tab, 7) == world
}

test "a voyage is kept at least every ten seconds, and at once when its tab is hidden" {
  set_time_limit(20m)
  tab = sail_tiny_voyage()
  for second in 1..=22 {
    wait(1s)
    expect kept_seconds(tab, 7) > F64(second - 10)
  }

  tab.hide()
  wait(100ms)
  expect 22.0 <= kept_seconds(tab, 7) <= 22.3
}

test "a voyage resumes by itself after a lost GPU, even if storage is full" {
  set_time_limit(20m)
  tab = sail_tiny_voyage()
  tab.set_storage_full(each(false, true))
  tab.click("Toss")
  wait(6s)
  tab.lose_gpu()
  wait(2500ms)
  expect tab.is_visible("This page needs WebGPU.")
  wait(4s)
  expect toasts_of(tab) == ["Voyage 7, resumed in minute 1"] and is_in_age(tab, 2)
  tab.click("Toss")
  wait(2s)
  expect is_in_age(tab, 3)
}

// Keeps a voyage, fills the storage, tosses, and sails 30 seconds more.
fn sail_with_storage_full() -> BrowserTab {
  tab = sail_tiny_voyage()
  wait(5s)
  expect not tab.is_visible(unkept)
  before = file_of(tab, "voyage/7")
  tab.set_storage_full(true)
  tab.click("Toss")
  wait(30s)
  expect tab.is_visible(unkept) and is_in_age(tab, 2) and file_of(tab, "voyage/7") == before
  tab
}

test "with storage full the voyage sails on, and a reload gives it as it was last kept" {
  set_time_limit(20m)
  tab = sail_with_storage_full()
  tab.reload()
  wait(300ms)
  expect is_in_age(tab, 1) and toasts_of(tab) == ["Voyage 7, resumed in minute 1"]
}

test "once storage is freed the notice goes, even in a hidden tab, and the later voyage is kept" {
  set_time_limit(20m)
  tab = sail_with_storage_full()
  if each(false, true) { tab.hide() }
  wait(100ms)
  tab.set_storage_full(false)
  wait(10s)
  expect not tab.is_visible(unkept) and kept_seconds(tab, 7) > 35.0
  tab.reload()
  tab.show()
  wait(300ms)
  expect is_in_age(tab, 2)
}

test "a damaged voyage is neither sailed nor overwritten, and another still resumes" {
  set_time_limit(20m)
  tab = with_kept([tiny_world(seed: 8)])
  var damaged = record_for(tiny_world())
  match each(0, 1, 2) {
    0 => damaged.truncate(damaged.size - 1)
    1 => damaged[damaged.size / 2] ^= 1
    else => damaged.clear()
  }

  tab.store_file("voyage/7", damaged)
  tab.visit("/?seed=7")
  wait(1m)
  tab.hide()
  tab.show()
  expect tab.texts(css("h1")) == ["Voyage 7 can't be read"]

  tab.visit("/?seed=8")
  wait(300ms)
  expect toasts_of(tab) == ["Voyage 8, resumed in minute 1"] and file_of(tab, "voyage/7") == damaged
}

// Voyage 7 in age 2, kept along with age 1's picture.
fn sail_past_a_toss() -> BrowserTab {
  tab = sail_tiny_voyage()
  tab.click("Toss")
  wait(6s)
  tab
}

fn expect_it_sails_on_and_resumes(tab: BrowserTab) {
  wait(10s)
  expect is_in_age(tab, 2) and not is_warning(tab)
  tab.reload()
  wait(300ms)
  expect toasts_of(tab) == ["Voyage 7, resumed in minute 1"] and is_in_age(tab, 2)
}

test "a kept copy that's damaged while its voyage sails is mended, and keeps its picture" {
  set_time_limit(20m)
  tab = sail_past_a_toss()
  var damaged = file_of(tab, "voyage/7")
  match each(0, 1, 2) {
    0 => damaged[10] ^= 1  // This is in its label.
    1 => damaged[damaged.size - 5] ^= 1
    else => damaged.clear()
  }

  tab.store_file("voyage/7", damaged)
  expect_it_sails_on_and_resumes(tab)
  tab.click("Log")
  expect ages_shown(tab) == [1]
}

test "a voyage whose files are removed while it sails is kept again, without its earlier picture" {
  set_time_limit(20m)
  tab = sail_past_a_toss()
  for key in ["voyage/7", "picture/7/1"] { tab.store_file(key, none) }
  expect_it_sails_on_and_resumes(tab)
  tab.click("Log")
  expect ages_shown(tab) == []
  expect tab.texts(css(".entries li:last-child .lost")) == ["Its picture has been lost."]
}

test "a copy that a tab didn't sail on from is never overwritten, and can be sailed instead" {
  set_time_limit(20m)
  tab = sail_tiny_voyage()
  var other = tiny_world()
  tap_every(edit other, 7, 70 * 60)
  tab.store_file("voyage/7", record_for(other))
  wait(10s)
  expect tab.texts(css("h1")) == ["Voyage 7 has stopped here"]
  expect kept_world(tab, 7) == other.kept()

  tab.click("Sail it here")
  wait(300ms)
  expect toasts_of(tab) == ["Voyage 7, resumed in minute 2"] and is_in_age(tab, 10)
}

fn open_second_tab(seed: u32) -> BrowserTab {
  tab = open_page("/?seed={seed}")
  wait(300ms)
  tab
}

const taken_over = "Another tab has taken it over."

test "a second tab takes a voyage over, and the first can take it back with the second's toss" {
  set_time_limit(20m)
  first = sail_tiny_voyage()
  wait(6s)
  second = open_second_tab(7)
  expect toasts_of(second) == ["Voyage 7, resumed in minute 1"] and kept_seconds(first, 7) > 4.0
  expect first.is_visible(taken_over) and not second.is_visible(taken_over)
  second.click("Toss")
  wait(7s)

  // Both tabs lose the GPU, and only the second goes on with the new one.
  first.lose_gpu()
  wait(8s)
  record = file_of(first, "voyage/7")
  first.hide()
  wait(100ms)
  first.show()
  expect file_of(first, "voyage/7") == record and is_in_age(second, 2)

  first.click("Sail it here")
  wait(300ms)
  expect is_in_age(first, 2) and second.is_visible(taken_over)
  expect kept_world(first, 7).ages[1].tosser == some(:viewer)
}

test "a tab that's taken over in the middle of keeping doesn't set the voyage back" {
  set_time_limit(20m)
  first = sail_tiny_voyage()
  wait(3s)

  // The record is still with the worker, and storage may be too full for the second tab to write.
  first.hide()
  is_full = each(false, true)
  first.set_storage_full(is_full)
  second = open_second_tab(7)
  second.set_storage_full(false)
  var seconds = kept_seconds(second, 7)
  for _ in 0..7 {
    wait(1s)
    expect kept_seconds(second, 7) >= seconds
    seconds = kept_seconds(second, 7)
  }

  expect seconds > 4.0 and is_in_age(second, 1) and first.is_visible(taken_over)
}

test "different voyages sail side by side" {
  set_time_limit(20m)
  first = with_kept([tiny_world(), tiny_world(seed: 8)])
  first.visit("/?seed=7")
  second = open_second_tab(8)
  first.click("Toss")
  wait(11s)
  expect is_in_age(first, 2) and is_in_age(second, 1)
  expect kept_world(first, 7).ages.size == 2 and kept_seconds(first, 8) > 9.0
}
