import shading { vec2 }
import test_tabs { css, open_tab, wait }
import ./testing/canvas { color_at, is_iron, watch }
import ./testing/page { is_in_age, open_page, present_world, resume }
import ./testing/worlds { sail_to }
import ./world { tiny_world }

with test_tabs

test "Butter drops no pat after the catch if it was pressed in the air, but a new press does" {
  set_time_limit(20m)
  var world = tiny_world()
  sail_to(edit world, 34.9)
  tab = resume(world)
  expect is_in_age(tab, 1)
  tab.click("Butter")
  wait(1s)
  caught = present_world(tab, 7)
  expect caught.cook.flight is none and caught.ages.size == 2 and caught.pats == []

  tab.click("Butter")
  wait(300ms)
  expect present_world(tab, 7).pats.size == 1
}

test "a voyage with no seed stops when the GPU is taken away, and resumes when it's back" {
  set_time_limit(60m)
  tab = open_page("/")
  watch(tab, 300ms)
  expect tab.is_visible("The Pancambrian") and is_iron(color_at(tab, vec2(0.9, 0)))
  tab.lose_gpu()
  wait(2500ms)
  expect tab.is_visible("This page needs WebGPU.")
  watch(tab, 4s)
  expect tab.is_visible("The Pancambrian") and is_iron(color_at(tab, vec2(1.04, 0)))
  expect tab.has_text(
    css(".toast"),
    "Voyage {tab.address()["/?seed=".size..]}, resumed in minute 1",
  )
}

test "a browser without a GPU is told what it needs" {
  expect open_tab("/").is_visible("This page needs WebGPU.")
}
