// Helpers for any screen.
import test_tabs { BrowserTab, css }

// Only a real browser rewrites what's typed, and asking about the layout moves a test to one.
pub fn in_chromium(tab: BrowserTab) -> BrowserTab {
  _ = tab.overflows_horizontally(css("html"))
  tab
}

// Finds a button by the words on it. `click` goes by its label, which may say more.
pub fn press(tab: BrowserTab, button: Str) { tab.click(css("button", text: button)) }
