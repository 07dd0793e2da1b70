import json
import random
import test_tabs { BrowserTab, css, open_blank_tab, open_tab, role }
import ../rules/design { Design }
import ./helpers {
  choose, copied_coinage, copied_design, earlier_coins, entry, four_coins, her_scene, link_to,
  link_with, old_link, open_her_scene, open_mint, paste_over, send_to_friend, settle,
  write_round_head,
}

with test_tabs

test "the coin is still there after a reload" {
  set_time_limit(120s)
  tab = open_mint()
  choose(tab, "Kin", "Orc")
  tab.reload()
  expect entry(tab).portrait == "Crowned bust of an orc facing right, with a short beard."
}

test "a copied link shows the same coin in another browser" {
  set_time_limit(120s)
  tab = open_mint()
  choose(tab, "Headwear", "Rays")
  tab.click("Words")
  tab.type("Round the head", "Þ&✠")
  tab.click("Copy link")
  settle()
  friend = send_to_friend(tab)
  expect entry(friend) == entry(tab) and entry(friend).obverse_words == "Þ&✠"
}

test "a coin isn't linked to until the refused words on either side are mended" {
  set_time_limit(120s)
  field = each("Round the head", "Round the emblem")
  tab = open_mint()
  tab.click("Words")
  tab.type(field, "Ж")
  tab.click("Copy link")
  settle()
  expect tab.copied() is none and tab.is_visible("First mend the words that were refused.")

  tab.type(field, "Z")
  tab.click("Copy link")
  settle()
  expect tab.copied() is not none
}

test "a link holds her whole design" {
  set_time_limit(120s)
  tab = open_her_scene()
  tab.click("Copy link")
  settle()
  expect copied_design(tab) == her_scene.design
}

test "looking at a friend's coin leaves her own alone, and changing it makes it hers" {
  set_time_limit(120s)
  tab = open_mint()
  choose(tab, "Kin", "Orc")
  own = tab.stored(:local, "coin")
  tab.visit(link_with(`{"portrait":{"kin":"elf"}}`))
  expect entry(tab).portrait.contains("elf")
    and own is not none
    and tab.stored(:local, "coin") == own

  choose(tab, "Facing", "Left")
  expect tab.address() == "/"
  tab.reload()
  expect entry(tab).portrait == "Crowned bust of an elf facing left, with a short beard."
}

test "a link can't bring in words that don't fit, or a dial that's past its end" {
  set_time_limit(120s)
  too_long = `{"obverse_words":"` + "W".repeat(60) + `"}`
  tab = open_mint(each(link_with(too_long), link_with(`{"age":{"handled":9000}}`), "/?coin=x"))
  expect tab.is_visible("That link is damaged, so its coin can't be shown.")
  expect entry(tab).obverse_words == "ALDRIC THE BOLD · KING OF VARN"
    and entry(tab).grade == "Very fine"
}

test "words that were refused are still in their field after a reload" {
  set_time_limit(120s)
  tab = open_mint()
  tab.click("Words")
  tab.type("Round the head", "KING ȘTEFAN THE GREAT")
  tab.reload()
  tab.click("Words")
  expect tab.value("Round the head") == "KING ȘTEFAN THE GREAT"
}

test "a coin that was saved as a plain design is still read, and is still saved as one" {
  set_time_limit(120s)
  tab = open_blank_tab()
  tab.store(:local, "coin", json.encode(her_scene.design))
  tab.visit("/")
  tab.click("Words")
  tab.paste("Round the head", "Ж")
  settle()
  stored = tab.stored(:local, "coin") else ""
  expect stored.contains("Ж") and json.try_decode<Design>(stored) == her_scene.design
}

fn is_stored(tab: BrowserTab, words: Str) -> Bool {
  tab.stored_keys(:local).any(key => (tab.stored(:local, key) else "").contains(words))
}

test "trying a change on a friend's coin doesn't destroy her own" {
  set_time_limit(120s)
  tab = open_mint()
  tab.click("Words")
  tab.paste("Round the head", " MINE")
  expect is_stored(tab, "MINE")
  tab.visit(link_with(`{"portrait":{"kin":"elf"}}`))
  choose(tab, "Facing", "Left")
  expect is_stored(tab, "MINE")
}

// What she can do in a tab. `visit` is a reload, or coming back another day.
type Act = write | restyle | surprise | open_link | visit

// Each inscription that she writes is different, and stands for the coin that has it. A series is
// too short to fill the shelf.
test "in two tabs, whatever she does, a coin stays saved until she rewrites that very coin" {
  set_time_limit(240s)
  var dice = random.new(each(0..8)), hers = List<Text>()
  tabs = [open_tab("/"), open_tab("/")]
  for number in 0..20 {
    tab = tabs[dice.below(2)]
    match if number % 3 == 0 { Act.write } else { Act.all[dice.below(Act.all.size)] } {
      :write => {
        tab.click("Words")
        shown = tab.value("Round the head")
        hers.retain(words => words != shown)
        hers.push("COIN {number}")
        paste_over(tab, "Round the head", "COIN {number}")
      }
      :restyle => for button in ["Strike", "Take another blank"] { tab.click(button) }
      :surprise => tab.click("Surprise me")
      :open_link => tab.visit(link_with(`{"obverse_words":"A FRIEND"}`))
      :visit => tab.visit("/")
    }

    expect hers.all(words => is_stored(tab, words))
  }
}

test "a coin that was saved unheard, while this tab slept, is put aside too" {
  set_time_limit(120s)
  tab = open_tab("/")
  tab.store(:local, "coin", json.encode(her_scene.design), is_heard: false)
  tab.click("Orc")
  expect is_stored(tab, "Queen of the Fens") and is_stored(tab, "orc")
}

test "a coin that couldn't be put aside while storage was full is put aside at the next change" {
  set_time_limit(120s)
  tab = open_blank_tab()
  tab.store(:local, "coin", json.encode(her_scene.design))
  tab.visit(link_with("\{}"))
  tab.set_storage_full(true)
  tab.click("Orc")
  expect is_stored(tab, "Queen of the Fens") and not is_stored(tab, "orc")

  tab.set_storage_full(false)
  tab.click("Helmet")
  expect is_stored(tab, "Queen of the Fens") and is_stored(tab, "orc")
}

// Chromium has room for this many characters, in keys and values together.
const quota = 5 * 1024 * 1024

// `set_storage_full` would refuse every save, even one that's smaller than what it replaces. Stet
// keeps a little of its own there, unlisted, which comes out of `spare`.
fn fill_storage(tab: BrowserTab, spare: Int) {
  used = tab.stored_keys(:local).sum(key => (key + (tab.stored(:local, key) else "")).char_count())
  tab.store(:local, "filler", "x".repeat(quota - used - "filler".size - spare))
}

test "her coinage isn't overwritten while there's no room to put it aside, even if that would fit" {
  set_time_limit(120s)
  tab = open_mint()
  for _ in 0..5 { tab.click("Add a coin") }
  write_round_head(tab, "MINE")
  own = tab.stored(:local, "coin") else ""
  fill_storage(tab, own.size / 2)
  tab.visit(link_to(Coinage {}))
  choose(tab, "Kin", "Orc")
  expect is_stored(tab, "MINE") and tab.stored(:local, "coin") == own
  expect tab.is_visible("Your changes couldn't be saved on this device.")

  tab.store(:local, "filler", none)
  choose(tab, "Headwear", "Helmet")
  expect earlier_coins(tab) == ["MINE ({List.filled(6, "gold dragon").join(", ")})"]
}

// Saves four coins as her own, whose ruler is an orc.
fn open_her_four() -> BrowserTab {
  tab = open_mint(link_to(four_coins))
  choose(tab, "Kin", "Orc")
  tab
}

fn expect_her_four(tab: BrowserTab) {
  tab.click("Copy link")
  settle()
  expect copied_coinage(tab).coins == four_coins.coins and entry(tab).portrait.contains("orc")
  expect entry(tab).emblem == "A winged dragon within a ring."
}

test "a whole coinage is saved, and an older page would find its oldest coin" {
  set_time_limit(120s)
  tab = open_her_four()
  tab.reload()
  expect_her_four(tab)
  expect json.try_decode<Design>(tab.stored(:local, "coin") else "")
    == copied_coinage(tab).design(0)
}

test "a link with no coins, with seven, or with one of size 46 is damaged, and hers is shown" {
  set_time_limit(120s)
  tab = open_her_four()
  for coins in ["[]", `[{},{},{},{},{},{},{}]`, `[{"size":46}]`] {
    tab.visit(link_with(`{"coins":` + coins + "}"))
    expect tab.is_visible("That link is damaged, so its coin can't be shown.")
    expect_her_four(tab)
  }
}

test "an old link opens one coin, which weighs what it did" {
  set_time_limit(120s)
  tab = open_mint(old_link)
  expect entry(tab).title == "Hammered silver coin" and entry(tab).particulars == "16.1 g, 31 mm"
  tab.click("Words")
  expect tab.value("Date") == ""
  tab.click("Copy link")
  expect copied_coinage(tab).coins.map(coin => (coin.name, coin.worth, coin.size)) == [("", 1, 30)]
}

test "a save and an earlier coin from before there were coinages still open" {
  set_time_limit(120s)
  tab = open_blank_tab()
  tab.store(:local, "coin", `{"metal":"silver","refused":{"reverse":"½"}}`)
  tab.store(:local, "earlier", `{"drafts":[{"design":{"emblem":"owl"},"refused":{}}]}`)
  tab.visit("/")
  tab.click("Words")
  expect entry(tab).title == "Hammered silver coin" and entry(tab).particulars == "16.1 g, 31 mm"
  expect tab.value("Round the emblem") == "½"
  tab.click("Earlier coins")
  tab.click("ALDRIC THE BOLD · KING OF VARN (gold owl)")
  tab.click("Copy link")
  expect copied_design(tab) == Design { emblem: :owl, size: 30 }
}

test "choosing among a friend's coins leaves hers saved, and a change puts hers aside as one" {
  set_time_limit(120s)
  tab = open_her_four()
  own = tab.stored(:local, "coin")
  tab.visit(link_with(`{"coins":[{"name":"Ore"},{"name":"Daler"},{"name":"Riks"}]}`))
  for name in ["Riks", "Ore", "Daler"] { choose(tab, "Coin", name) }
  expect tab.stored(:local, "coin") == own and tab.is_disabled("Earlier coins")

  tab.click("Strike")
  choose(tab, "Metal", "Iron")
  tab.click("Earlier coins")
  expect tab.texts(role(:menuitem)) == ["MAEVE · QUEEN OF THULE (Crown, Mark, Groat, Penny)"]
  tab.click(role(:menuitem))
  expect_her_four(tab)
}

test "a surprise is undated, and Earlier coins brings back her date" {
  set_time_limit(120s)
  tab = open_mint()
  tab.click("Words")
  tab.type("Date", "1204")
  tab.click("Surprise me")
  expect tab.value("Date") == ""
  tab.reload()
  for target in ["Words", "Earlier coins"] { tab.click(target) }
  tab.click(role(:menuitem))
  expect tab.value("Date") == "1204"
}
