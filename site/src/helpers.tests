import test_tabs { BrowserTab, css, open_tab }

pub fn open_example(title: Str) -> BrowserTab {
  tab = open_tab("/")
  tab.click("Examples")
  tab.click(title)
  tab
}

pub fn verdict(tab: BrowserTab) -> Text { tab.texts(css(".verdict h2")).join("") }
