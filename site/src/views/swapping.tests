// For page tests that pass files between browsers.
import test_tabs { BrowserTab, css }

pub fn choose_file(tab: BrowserTab, text: Str) {
  tab.add_file("launch.json", "application/json", text.bytes)
  tab.type(css("input[type=file]"), "launch.json")
}

pub fn download(tab: BrowserTab) -> Text {
  tab.click("Download this launch")
  tab.downloads().last()?.text() else panic("nothing was downloaded")
}
