import random
import test_tabs { BrowserTab, css, open_tab, role, wait }
import ../rules/design { Design }
import ../rules/strike { Striking }
import ./helpers {
  clear, copied_coinage, copied_design, earlier_coins, entry, her_scene, link_to, open_her_scene,
  open_mint, refusals, settle, widest_coinage, write_round_head,
}

with test_tabs

test "a surprise can be undone, even straight after another change, and redone" {
  set_time_limit(120s)
  tab = open_mint()
  expect tab.is_disabled("Undo") and tab.is_disabled("Redo")
  tab.click("Orc")
  tab.click("Surprise me")
  surprising = entry(tab)
  tab.click("Undo")
  expect entry(tab).portrait == "Crowned bust of an orc facing right, with a short beard."
  expect entry(tab) != surprising
  tab.click("Redo")
  expect entry(tab) == surprising and tab.is_disabled("Redo")
}

test "a drag of a dial is one step, and a new change ends Redo" {
  set_time_limit(120s)
  tab = open_mint()
  tab.click("Age")
  for years in ["100", "200", "300"] {
    tab.type("Buried in a hoard", years)
    wait(50ms)
  }

  tab.click("Undo")
  expect tab.value("Buried in a hoard") == "0"
    and tab.is_disabled("Undo")
    and tab.is_enabled("Redo")
  tab.type("Clipped at the edge", "5")
  expect tab.is_disabled("Redo")
  settle()
  expect tab.is_disabled("Redo")
}

test "Undo goes back just 200 steps" {
  set_time_limit(480s)
  tab = open_mint()
  tab.set_frame_rate(4)
  tab.click("Strike")
  for _ in 0..205 {
    tab.click("Take another blank")
    wait(1s)
  }

  for _ in 0..200 { tab.click("Undo") }
  expect tab.is_disabled("Undo")

  // Each blank is the next after the last, so this is the one that the fifth press gave.
  tab.click("Copy link")
  expect copied_design(tab) == Design { striking: Striking { seed: Striking {}.seed + 5 } }
}

test "a surprise clears away words that were refused" {
  set_time_limit(120s)
  tab = open_mint()
  tab.click("Words")
  tab.type("Round the head", "Ж")
  tab.click("Surprise me")
  expect tab.value("Round the head").contains(" OF ") and refusals(tab) == 0
}

test "after a run of surprises and a reload, her coin is under Earlier coins" {
  set_time_limit(120s)
  tab = open_her_scene()
  expect tab.is_disabled("Earlier coins")
  for _ in 0..3 { tab.click("Surprise me") }
  tab.reload()
  surprising = entry(tab)
  tab.resize(280, 700)
  tab.click("Earlier coins")
  expect tab.texts(role(:menuitem)) == ["Éowyn II · Queen of the Fens (bronze ship)"]
  expect not tab.overflows_horizontally(role(:menu))
  tab.click(role(:menuitem))
  tab.click("Copy link")
  expect copied_design(tab) == her_scene.design

  // The coin that made way for it has been put aside in its turn.
  tab.reload()
  tab.click("Earlier coins")
  tab.click(role(:menuitem))
  expect entry(tab) == surprising
}

test "a surprise is a whole coinage, with its first coin chosen, and Undo brings back all of hers" {
  set_time_limit(120s)
  tab = open_mint(link_to(widest_coinage))
  tab.click(css(".tray label:last-child"))
  tab.click("Surprise me")
  expect 3 <= tab.count(css(".tray label")) <= 5
  expect tab.is_checked(css(".tray label:first-child input"))
  tab.click("Undo")
  tab.click("Copy link")
  expect copied_coinage(tab) == widest_coinage

  // It's one item under Earlier coins, which fits a phone.
  tab.click("Surprise me")
  tab.resize(320, 700)
  tab.click("Earlier coins")
  expect tab.count(role(:menuitem)) == 1 and not tab.overflows_horizontally(role(:menu))
  menu = tab.bounding_box(role(:menu))
  expect 0.0 <= menu.x and menu.x + menu.width <= 320.0
}

// The words round the head of each coinage under Earlier coins.
fn earlier_words(tab: BrowserTab) -> List<Text> {
  earlier_coins(tab).map(item => item.cut_text(" (").0)
}

test "a coinage with no words round the head is listed as No inscription" {
  set_time_limit(120s)
  tab = open_mint()
  tab.click("Words")
  clear(tab, "Round the head")
  expect entry(tab).obverse_words == "No inscription"
  tab.click("Surprise me")
  expect earlier_coins(tab) == ["No inscription (gold dragon)"]
}

test "taking a second look at each of 25 surprises puts none of them aside" {
  set_time_limit(240s)
  tab = open_tab("/")
  write_round_head(tab, "MINE")
  tab.click("Surprise me")
  for _ in 0..25 {
    for button in ["Surprise me", "Undo", "Surprise me"] { tab.click(button) }
  }

  expect earlier_words(tab) == ["MINE"]
  tab.reload()
  expect earlier_words(tab) == ["MINE"]
}

test "a surprise that she has changed is put aside, and one that Redo brings back isn't" {
  set_time_limit(120s)
  tab = open_tab("/")
  write_round_head(tab, "MINE")
  tab.click("Surprise me")
  write_round_head(tab, "OURS")
  for button in ["Surprise me", "Surprise me", "Undo", "Undo", "Redo", "Surprise me"] {
    tab.click(button)
  }

  expect earlier_words(tab) == ["OURS", "MINE"]
}

test "comparing surprises in two tabs puts none of them aside" {
  set_time_limit(120s)
  tabs = [open_tab("/"), open_tab("/")]
  write_round_head(tabs[0], "MINE")
  for turn in 0..6 { tabs[turn % 2].click("Surprise me") }
  for tab in tabs { expect earlier_words(tab) == ["MINE"] }
}

test "a surprise that's still there after a reload is put aside, whichever tab replaces it" {
  set_time_limit(120s)
  tabs = [open_tab("/"), open_tab("/")]
  for target in ["Surprise me", "Words"] { tabs[0].click(target) }
  words = tabs[0].value("Round the head")
  tabs[0].reload()
  tab = tabs[each(0, 1)]
  tab.click("Surprise me")
  expect earlier_words(tab) == [words]
}

type Act = surprise | undo | redo | write | take_earlier | reload

// Surprises come up most, and Undo often enough to get back to them.
const acts: List<Act> = Act.all + [:surprise, :surprise, :surprise, :undo, :undo]

// A coinage is known by its words. It's hers if she wrote them, or found them there after a reload.
// A series is too short to fill the shelf.
test "whatever she does, Earlier coins has only her own coinages, and each that made way" {
  set_time_limit(240s)
  var dice = random.new(each(0..5)), hers: List<Text> = ["MINE"], made_way = List<Text>()
  tabs = List.filled_by(each(1, 2), _ => open_tab("/"))
  for tab in tabs { write_round_head(tab, "MINE") }
  for number in 0..30 {
    tab = tabs[dice.below(tabs.size)]
    shown = tab.value("Round the head")
    act = acts[dice.below(acts.size)]
    match act {
      :surprise => tab.click("Surprise me")
      :undo => if tab.is_enabled("Undo") { tab.click("Undo") }
      :redo => if tab.is_enabled("Redo") { tab.click("Redo") }
      :write => write_round_head(tab, "COIN {number}")
      :take_earlier => {
        if tab.is_disabled("Earlier coins") { continue }
        tab.click("Earlier coins")
        tab.click(css("[role=menuitem]:last-child"))
      }
      :reload => {
        tab.reload()
        tab.click("Words")
      }
    }

    // Undo can also take her back to the opening coin, which is then saved as hers.
    now = tab.value("Round the head")
    if act is :write | :reload or now.starts_with("ALDRIC") { hers.push(now) }
    if act is :surprise | :take_earlier and hers.has(shown) { made_way.push(shown) }
    earlier = earlier_words(tab)
    expect earlier.filter(words => not hers.has(words)) == []

    // With two tabs, what one shows may already have been rewritten in the other.
    if tabs.size == 1 {
      expect made_way.all(words => words == now or earlier.has(words))
    }
  }
}
