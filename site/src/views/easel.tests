import test_tabs { css, open_tab, wait }
import ./helpers { open_mint, sample, settle }

with test_tabs

test "a rough picture comes first, and then a sharp one" {
  set_time_limit(120s)
  tab = open_tab("/")
  expect tab.is_visible("Cutting the dies…")
  wait(80ms)
  expect not tab.is_visible("Cutting the dies…") and tab.count(css(".stage[aria-busy=true]")) == 1
  rough = sample(tab, "#left")
  settle()
  expect tab.count(css(".stage[aria-busy=true]")) == 0 and sample(tab, "#left") != rough
}

test "a change that's taken back before it's sharp leaves the first picture" {
  set_time_limit(120s)
  tab = open_mint()
  first = sample(tab, "#left")
  tab.click(css("label", text: "Helmet"))
  wait(each(0ms, 135ms))
  tab.click(css("label", text: "Crown"))
  settle()
  expect sample(tab, "#left") == first
}
