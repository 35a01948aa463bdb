import test_tabs { BrowserTab, css, in_row, wait }
import ./testing/page { answer, is_in_age, kept_seconds, toasts_of, with_kept }
import ./world { tiny_world }

with test_tabs

// Chromium keeps a page that's left by `visit`, frozen, and thaws it at Back or Forward.
fn sail_voyage_3() -> BrowserTab {
  tab = with_kept([tiny_world(seed: 3), tiny_world(seed: 8)])

  // This makes voyage 3 the one that was kept last.
  wait(1s)
  tab.visit("/?seed=3")
  wait(300ms)
  tab
}

fn eat_it_from_voyage_8(tab: BrowserTab) {
  tab.visit("/?seed=8")
  wait(300ms)
  tab.click("Log")
  tab.click(in_row("Voyage 3", "Eat it"))
  answer(tab, "Eat it")
}

test "Back and Forward resume a voyage that this tab has sailed on, and blame no other tab" {
  set_time_limit(20m)
  tab = sail_voyage_3()
  tab.visit("/")
  wait(300ms)
  tab.click("Toss")
  wait(12s)
  for is_back in [true, false] {
    if is_back { tab.back() } else { tab.forward() }
    wait(300ms)
    expect is_in_age(tab, 2) and toasts_of(tab) == ["Voyage 3, resumed in minute 1"]
  }
}

test "Back to a voyage that I've since eaten begins it afresh, with none of its pictures" {
  set_time_limit(20m)
  tab = sail_voyage_3()
  tab.click("Toss")
  wait(6s)
  expect is_in_age(tab, 2) and tab.stored_file("picture/3/1") is not none
  eat_it_from_voyage_8(tab)
  tab.back()
  wait(200ms)
  expect tab.address() == "/?seed=3" and is_in_age(tab, 1) and toasts_of(tab) == []
  expect kept_seconds(tab, 3) == 0.0 and tab.stored_file("picture/3/1") is none
  tab.click("Log")
  expect tab.count(css(".log img")) == 0
}
