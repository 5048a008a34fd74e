// Steps and questions that the page tests share.
import test_tabs { BrowserTab, css, role }

pub fn open_map(tab: BrowserTab, title: Str) {
  tab.click("Maps")
  tab.click(role(:menuitemradio, title))
}

pub fn step(name: Str) -> Text { css(".step[aria-label=\"{name}\"]") }

pub fn lanes(tab: BrowserTab) -> List<Text> { tab.texts(css(".lane-heads > *")) }

pub fn verdict(tab: BrowserTab) -> Text { tab.texts(css(".verdict h2")).join("") }

pub fn faults(tab: BrowserTab) -> List<Text> { tab.texts(css(".finding h3")) }
