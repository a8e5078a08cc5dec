import test_tabs { css, open_tab }
import ./page_helpers { open_bench }

with test_tabs

test "the help gives the model's own figures, and leads to a typical failure" {
  tab = open_tab("/")
  tab.click("How it works")
  expect tab.has_text(css(".help"), "15.0 kN, a gritty one with 9.6 kN and a rusty one with 7.8 kN")
  tab.click("Watch a typical cover fail")
  expect tab.is_visible("After 8 clicks, the gearbox cover leaks") and tab.count(css(".help")) == 0
  expect tab.count(css(".alert")) == 0
}

test "the help mentions the new gasket's button" {
  tab = open_bench("pump.cccccc.")
  tab.click("How it works")
  expect tab.has_text(css(".help"), "“Fit a new gasket” starts a new try on the same part")
}
