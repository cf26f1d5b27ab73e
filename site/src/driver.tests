// Steps that the page tests share.
import test_tabs { BrowserTab, becomes_true, css, open_tab }

// A small window and a low frame rate keep a whole night quick to draw.
pub fn open_game() -> BrowserTab {
  tab = open_tab("/")
  tab.resize(1000, 600)
  tab.set_frame_rate(4)
  tab
}

pub fn start_game() -> BrowserTab {
  tab = open_game()
  tab.click("Begin the first night")
  tab
}

pub fn wait_for_dawn(tab: BrowserTab) { expect becomes_true(3m, () => tab.is_visible("Dawn")) }
