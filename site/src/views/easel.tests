import test_tabs { css, open_tab, wait }
import ./canvases { expect_painted, sample, stage_left, stage_right }
import ./helpers { her_scene, open_her_scene, open_mint, settle }

with test_tabs

test "a rough picture comes first, and then a sharp one" {
  set_time_limit(120s)
  tab = open_tab("/")
  expect tab.is_visible("Cutting the dies…")
  wait(80ms)
  expect not tab.is_visible("Cutting the dies…") and tab.count(css(".stage[aria-busy=true]")) == 1
  rough = sample(tab, "#left")
  settle()
  expect tab.count(css(".stage[aria-busy=true]")) == 0 and sample(tab, "#left") != rough
}

test "a change that's taken back before it's sharp leaves the first picture" {
  set_time_limit(120s)
  tab = open_mint()
  first = sample(tab, "#left")
  tab.click(css("label", text: "Helmet"))
  wait(each(0ms, 135ms))
  tab.click(css("label", text: "Crown"))
  settle()
  expect sample(tab, "#left") == first
}

test "the stage shows both sides of her coin, under her lamp" {
  set_time_limit(180s)
  tab = open_her_scene()
  workshop = Workshop(stage_left.grid_size, her_scene.design)
  expect_painted(tab, stage_left, workshop.picture(her_scene.pose, her_scene.lamp))
  back = workshop.picture(her_scene.pose.turned_over(), her_scene.lamp)
  expect_painted(tab, stage_right, back)
}
