import test_tabs { css, wait }
import ./page_helpers { open_bench, start_leak_test }

with test_tabs

test "the keys set the wrench and pull the bolts that the cover has" {
  tab = open_bench("axle.cccccccccccc.")
  for key in ["a", "1", "s", "0", ".", "q", "d", ",", "w", "x"] { tab.press(key) }
  expect tab.texts(css(".steps li")) == ["1 at 8", "10 at 16", "11 at 17", "12 at 23"]
  expect tab.is_checked("X-ray")
  tab.click("Water pump 6 bolts")
  tab.press("7")
  expect tab.is_visible("0 clicks")
}

test "the wrench can't be set past either end of its scale" {
  tab = open_bench("pump.cccccc.")
  for (end, key) in [("4", ","), ("40", ".")] {
    tab.type("Torque", end)
    tab.press(key)
    expect tab.value("Torque") == end
  }
}

test "no key pulls a bolt during a leak test or a debrief" {
  tab = open_bench("pump.cccccc.1x8")
  start_leak_test(tab)
  tab.press("2")
  wait(3s)
  tab.press("2")
  tab.click("See why")
  tab.press("2")
  tab.back()
  expect tab.texts(css(".steps li")) == ["1 at 8"]
}

test "a key that's held down pulls its bolt once" {
  tab = open_bench("pump.cccccc.")
  tab.key_down("1")
  tab.key_repeat("1")
  tab.key_up("1")
  expect tab.is_visible("1 click")
}

test "the X-ray doesn't flash on and off while its key is held down" {
  tab = open_bench("pump.cccccc.")
  tab.key_down("x")
  tab.key_repeat("x")
  expect tab.is_checked("X-ray")
}

test "holding any key does what one press does, unless it's one that winds the wrench" {
  every_key = "abcdefghijklmnopqrstuvwxyz0123456789,."
  at = each(0..every_key.size)
  name = every_key[at..=at]
  tab = open_bench("axle.cccccccccccc.")
  tab.key_down(name)
  pressed_once = tab.screen()
  tab.key_repeat(name)
  expect (tab.screen() != pressed_once) == (name == "," or name == ".")
}
