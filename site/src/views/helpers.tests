import test_tabs { BrowserTab, TestColor, css, open_tab, wait }

// Opens the page, and waits for the coin to be drawn.
pub fn open_mint(address: Str = "/") -> BrowserTab {
  tab = open_tab(address)
  settle()
  tab
}

pub fn settle() { wait(1s) }

pub fn choose(tab: BrowserTab, group: Str, option: Str) {
  tab.click(css("label:has([name={group}])", text: option))
  settle()
}

// The color on a canvas at a point that's given in coin units.
pub fn color_on(tab: BrowserTab, canvas: Str, x: F64, y: F64) -> TestColor {
  width = tab.bounding_box(css(canvas)).width
  tab.color_at(css(canvas), width * (0.5 + x * 370.0 / 800.0), width * (0.5 + y * 370.0 / 800.0))
}

// The colors along a line through the middle of a canvas, to tell whether its picture has changed.
pub fn sample(tab: BrowserTab, canvas: Str) -> List<TestColor> {
  List.filled_by(9, step => color_on(tab, canvas, 0.03 * F64(step - 4), 0.13 * F64(step - 4)))
}

pub fn turn_dial(tab: BrowserTab, label: Str, value: Int) {
  tab.type(label, "{value}")
  settle()
}
