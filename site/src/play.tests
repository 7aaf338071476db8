// Steps and questions that the page tests share.
import test_tabs { BrowserTab, css, open_blank_tab, open_tab }

// Marks don't glide in this tab, so they can be read as soon as they've been rewritten.
pub fn open_still_tab(address: Str) -> BrowserTab {
  tab = open_tab(address)
  tab.set_reduced_motion(true)
  tab
}

pub fn open_screen(address: Str, width: Int, height: Int, is_touch: Bool) -> BrowserTab {
  tab = open_blank_tab()
  if is_touch { tab.add_touch_screen() }
  tab.resize(width, height)
  tab.visit(address)
  tab
}

pub fn invent(tab: BrowserTab, runs: Str) {
  for run in runs.words() {
    tab.type("Invent a sign for", run)
    tab.click("Invent")
  }
}

pub fn click_beside_dialog(tab: BrowserTab) {
  tab.point_at(css("dialog"), -30.0, 10.0)
  tab.pointer_down()
  tab.pointer_up()
}

pub fn marks_drawn(tab: BrowserTab) -> Int { tab.count(css(".cell")) }

pub fn forecast(tab: BrowserTab) -> List<Text> { tab.texts(css(".forecast :is(dd, p)")) }

pub fn runs_listed(tab: BrowserTab) -> List<Text> { tab.texts(css(".meaning b")) }

// Whether each of these parts is drawn wholly above the next.
pub fn are_stacked(tab: BrowserTab, selectors: Str) -> Bool {
  boxes = selectors.words().list().map(selector => tab.bounding_box(css(selector)))
  every below in 1..boxes.size {
    boxes[below - 1].y + boxes[below - 1].height <= boxes[below].y
  }
}

pub fn title(tab: BrowserTab) -> Text { tab.texts(css("#lesson-title")).join("") }
