import test_tabs { open_tab }
import ./page_helpers { pull_bolts }

with test_tabs

test "a pull works with the sound on, and muting is remembered" {
  tab = open_tab("/")
  pull_bolts(tab, [1])
  expect tab.is_visible("1 click") and tab.attribute("Mute", "aria-pressed") == "false"
  tab.click("Mute")
  tab.reload()
  expect tab.attribute("Mute", "aria-pressed") == "true"
}
