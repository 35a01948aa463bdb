import test_tabs { css, wait }
import ./testing/page { is_in_age, is_warning, kept_seconds, sail_tiny_voyage }

with test_tabs

// A test's GPU is never slow, so test/slow_reads.py is where the notice is seen to come and go.
test "a GPU that keeps up gets no notice, even after the tab was hidden or the GPU was lost" {
  set_time_limit(20m)
  tab = sail_tiny_voyage()
  tab.set_frame_rate(each(1, 5))
  always(
    () => not is_warning(tab),
    () => {
      wait(12s)
      tab.hide()
      wait(1m)
      tab.show()
      wait(12s)
      tab.lose_gpu(missing_for: 20s)
      wait(33s)
    },
  )

  expect is_in_age(tab, 1) and kept_seconds(tab, 7) > 2.0
  tab.set_storage_full(true)
  wait(6s)
  expect is_warning(tab)
}

test "a warning is in sight over the log and the large picture, and stays when they close" {
  set_time_limit(20m)
  tab = sail_tiny_voyage()
  tab.resize(390, 660)
  tab.set_storage_full(true)
  tab.click("Toss")
  wait(6s)
  tab.click("Log")
  expect tab.is_visible(css(".log .keeping-warning"))
  tab.click("The land as age 1 ended")
  expect tab.is_visible(css(".large-picture .keeping-warning"))
  tab.click("Back to the log")
  tab.click("Close")
  expect tab.is_visible(css(".keeping-warning"))

  tab.set_storage_full(false)
  wait(6s)
  expect not is_warning(tab)
}
