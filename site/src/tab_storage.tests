// Going Back to a visit that Chromium has kept is tested by test/visits.py.
import test_tabs { BrowserTab, css, open_blank_tab, open_tab, wait }
import ./page_helpers { open_bench }

with test_tabs

fn spare_count(tab: BrowserTab) -> Int {
  tab.stored_keys(:local).count(key => key.starts_with("tab/"))
}

test "a tab's only visit leaves nothing of its work behind" {
  tab = open_tab("/")
  tab.click("Inspect the threads")
  expect tab.texts(css(".steps li")) == ["saw 1"]
  tab.close()
  expect spare_count(open_tab("/")) == 0
}

test "a closed tab's spare is never shown, and is cleared away after a day" {
  tab = open_bench("gearbox.cccccccc.")
  tab.click("Pull bolt 1")
  tab.close()
  wait(23h)
  next = open_tab("/")
  expect next.is_visible("0 clicks") and spare_count(next) == 1
  wait(2h)
  expect spare_count(open_tab("/")) == 0
}

test "the spare has nothing that another page of the site keeps in the tab" {
  tab = open_bench("gearbox.cccccccc.")
  tab.store(:tab, "token", "secret")
  tab.click("Pull bolt 1")
  stored = tab.stored_keys(:local).filter_map(key => tab.stored(:local, key)).join("")
  expect stored.contains("1x24") and not stored.contains("secret")
}

test "two duplicates that have the same stamp keep their own work" {
  tabs = [open_blank_tab(), open_blank_tab()]
  for tab in tabs {
    tab.store(:local, "muted", "true")
    tab.store(:tab, "stamp", `{"tab_id":"shared","revision":3}`)
    tab.visit("/")
  }

  tabs[1].click("Pull bolt 1")
  if each(true, false) { tabs[0].reload() }
  tabs[0].click("Pull bolt 2")
  for bolt in [3, 4] { tabs[1].click("Pull bolt {bolt}") }
  for tab in tabs { tab.reload() }
  expect tabs[0].texts(css(".steps li")) == ["2 at 24"]
  expect tabs[1].texts(css(".steps li")) == ["1 at 24", "3 at 24", "4 at 24"]
}
