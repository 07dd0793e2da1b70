import codec
import json { Json }
import test_tabs { BrowserTab, css, open_tab, role, wait }
import ../picture/pose { Lamp, Pose }
import ../rules/age { Age }
import ../rules/coinage { Coinage, Coins }
import ../rules/denomination { Denomination }
import ../rules/design { Design, Inscription }
import ../rules/portrait { Portrait }
import ../rules/ruler { Ruler }
import ../rules/strike { Striking }
import ../scene { Scene }

// Opens the page, and waits for the coin to be drawn.
pub fn open_mint(address: Str = "/") -> BrowserTab {
  tab = open_tab(address)
  settle()
  tab
}

pub fn settle() { wait(1s) }

pub fn choose(tab: BrowserTab, group: Str, option: Str) {
  tab.click(css("label:has([name={group}])", text: option))
  settle()
}

// The catalog entry, as it reads on the page. `rate` is empty if there's none.
pub data ShownEntry {
  title: Text,
  particulars: Text,
  rate: Text,
  obverse_words: Text,
  portrait: Text,
  reverse_words: Text,
  emblem: Text,
  grade: Text,
  history: Text,
}

// The entry follows a change only once the coin has been weighed, so this waits for that.
pub fn entry(tab: BrowserTab) -> ShownEntry {
  settle()
  [title, particulars] = tab.texts(css(".entry h2 > *")) else panic("the heading has two parts")
  [obverse_words, portrait, reverse_words, emblem, grade, history] =
    tab.texts(css(".entry dd")) else panic("the entry has six lines")
  ShownEntry {
    title,
    particulars,
    rate: tab.texts(css(".rate")).join(""),
    obverse_words,
    portrait,
    reverse_words,
    emblem,
    grade,
    history,
  }
}

pub fn turn_dial(tab: BrowserTab, label: Str, value: Int) {
  tab.type(label, "{value}")
  settle()
}

pub fn clear(tab: BrowserTab, field: Str) {
  tab.press_in(field, "ctrl+a")
  tab.press("backspace")
}

// Replaces a field's text all at once.
pub fn paste_over(tab: BrowserTab, field: Str, text: Str) {
  tab.press_in(field, "ctrl+a")
  tab.paste(field, text)
}

// Replaces a field's text key by key, so the page sees each beginning of it too.
pub fn type_over(tab: BrowserTab, field: Str, text: Str) {
  tab.press_in(field, "ctrl+a")
  for key in text.chars {
    tab.press(if key == ' ' { "space" } else { "{key}" })
  }
}

pub fn write_round_head(tab: BrowserTab, words: Str) {
  tab.click("Words")
  paste_over(tab, "Round the head", words)
}

// How many of the fields that are showing have been refused.
pub fn refusals(tab: BrowserTab) -> Int { tab.count(css("[aria-invalid=true]")) }

// What's listed under Earlier coins.
pub fn earlier_coins(tab: BrowserTab) -> List<Text> {
  if tab.is_disabled("Earlier coins") { return [] }
  tab.click("Earlier coins")
  items = tab.texts(role(:menuitem))
  tab.press("escape")
  items
}

pub fn set_worth(tab: BrowserTab, worth: Str) {
  tab.type("Worth", worth)
  tab.press("enter")
}

// The address of a link that holds this JSON.
pub fn link_with(text: Str) -> Text { "/?coin={codec.base64_url(text.bytes)}" }

// What a link holds. It's spelled out here, so that it checks rules/link.stet.
data LinkFields { portrait: Portrait, obverse_words: Inscription, coins: Coins }
LinkFields is Json

pub fn link_to(coinage: Coinage) -> Text {
  (portrait, obverse_words) = (coinage.ruler.portrait, coinage.ruler.obverse_words)
  link_with(json.encode(LinkFields { portrait, obverse_words, coins: coinage.coins }))
}

// This was copied before there were coinages, and has a silver coin.
pub const old_link = "/?coin=eyJtZXRhbCI6InNpbHZlciJ9"

// What stands for the coinage in the link that was last copied.
fn copied_code(tab: BrowserTab) -> Text {
  (_, code) = (tab.copied() else "").cut_text("/?coin=")
  code else panic("no link was copied")
}

// Opens the link that was last copied, in another browser.
pub fn send_to_friend(tab: BrowserTab) -> BrowserTab {
  open_tab("/?coin={copied_code(tab)}", browser: "friend")
}

pub fn copied_coinage(tab: BrowserTab) -> Coinage {
  bytes = codec.from_base64(copied_code(tab)) else panic("the link isn't base64")
  LinkFields { portrait, obverse_words, coins } =
    json.try_decode<LinkFields>(bytes.utf8_lossy()) else panic("the link has no coinage")
  coinage = Coinage { ruler: Ruler { portrait, obverse_words }, coins }

  // The link has nothing else in it, such as words that were refused.
  expect link_to(coinage) == "/?coin={copied_code(tab)}"
  coinage
}

pub fn copied_design(tab: BrowserTab) -> Design {
  coinage = copied_coinage(tab)
  expect coinage.coins.size == 1
  coinage.design(0)
}

// They're shown as Crown, Mark, Groat and Penny.
pub const four_coins = Coinage {
  ruler: Ruler { obverse_words: "MAEVE · QUEEN OF THULE" },
  coins: [
    Denomination { name: "Penny", worth: 1, size: 16, metal: :copper, emblem: :keys },
    Denomination { name: "Crown", worth: 60, size: 40 },
    Denomination { name: "Groat", worth: 4, size: 24, metal: :silver, emblem: :ship },
    Denomination { name: "Mark", worth: 10, size: 32, metal: :electrum, emblem: :stag },
  ],
}

// Every part of this differs from the scene that the page opens on.
pub const her_scene = Scene {
  design: Design {
    portrait: Portrait { kin: :elf, hair: :braid, headwear: :laurel, facing: :left },
    emblem: :ship,
    surround: :wreath,
    obverse_words: "Éowyn II · Queen of the Fens",
    reverse_words: "★ NO TIDE SHALL MOVE US ★",
    metal: :bronze,
    striking: Striking { shape: :octagon, seed: 41, right: 6, down: -4, clipping: 20 },
    age: Age { handled: 200, buried: 40 },
    size: 22,
  },
  pose: Pose {},
  lamp: Lamp { x: -0.6, y: -0.76 },
}

// She starts from a link, and sets the rest by hand, so the page has had to follow her.
pub fn open_her_scene() -> BrowserTab {
  linked = Design { ..her_scene.design, age: Age { buried: 40 } }
  tab = open_mint(link_with(json.encode(linked)))
  tab.click("Age")
  tab.type("Passed from hand to hand", "200")
  tab.click("Lay flat")
  for _ in 0..2 { tab.press_in(css(".lamp"), "right") }
  settle()
  tab
}

// This takes all the room that a coinage can.
pub const widest_coinage = Coinage {
  coins: [10_000, 9999, 9998, 9997, 9996, 1].map(worth => Denomination {
    name: "W".repeat(24),
    worth,
    size: 45,
  }),
}
