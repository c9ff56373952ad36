// Steps that the page tests share.
import test_tabs { BrowserTab, css, open_tab }

pub fn answer(tab: BrowserTab, looks: [Str]) {
  for look in looks {
    tab.click(look)
    tab.click("That's my stroke")
  }
}

pub fn open_after(looks: [Str]) -> BrowserTab {
  tab = open_tab("/")
  answer(tab, looks)
  tab
}

pub fn text_of(tab: BrowserTab, selector: Str) -> Text { tab.texts(css(selector)).join(" | ") }
