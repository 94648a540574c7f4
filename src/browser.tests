// Helpers for any screen.
import test_tabs { BrowserTab, css }

// Only a real browser rewrites what's typed, and asking about the layout moves a test to one.
pub fn in_chromium(tab: BrowserTab) -> BrowserTab {
  _ = tab.overflows_horizontally(css("html"))
  tab
}
