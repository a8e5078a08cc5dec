// Nothing that's been done on the bench is lost without a word.
import test_tabs { BrowserTab, css }
import ./page_helpers { look_away, open_bench, test_and_return }
import ./record_text

with test_tabs

test "a fresh part asks before it scraps any work" {
  tab = open_bench("gearbox.cccccccc.1x24")
  tab.click("Take a fresh part")
  tab.click("Cancel")
  expect tab.count(css(".click-tag")) == 1
  tab.click("Take a fresh part")
  tab.click("Scrap it")
  tab.reload()
  expect tab.count(css(".click-tag")) == 0
}

test "a fresh part asks before it scraps threads that were inspected and brushed" {
  tab = open_bench("pump.cgcccc.i1-i2-b2")
  tab.click("Take a fresh part")
  expect tab.is_visible("Scrap it")
  tab.click("Cancel")
  expect tab.texts(css(".steps li")) == ["saw 1", "saw 2", "brushed 2"]
}

test "a fresh part asks before it scraps a tested cover that the logbook couldn't save" {
  tab = open_bench("pump.cccccc.1x8")
  tab.set_storage_full(true)
  test_and_return(tab)
  tab.click("Take a fresh part")
  expect tab.is_visible("Scrap it")
}

// Whatever bears on whether the work is saved.
type Episode = pull | inspect | leak_test | look_away | storage_full(Bool)
type Session = List<Episode> where it.size <= 8

// Each episode starts and ends with the water pump on the bench.
fn go_through(tab: BrowserTab, episode: Episode) {
  match episode {
    :pull => tab.click("Pull bolt 1")
    :inspect => {
      tab.click("Inspect the threads")
      if tab.is_visible("Brush it") { tab.click("Brush it") }
      tab.click("Done")
    }
    :leak_test => test_and_return(tab)
    :look_away => look_away(tab, :pump)
    :storage_full(is_full) => tab.set_storage_full(is_full)
  }
}

// A session only ever adds to its job, so the number of steps tells its records apart.
fn is_in_stored_logbook(tab: BrowserTab, step_count: Int) -> Bool {
  stored = tab.stored(:local, "logbook") else ""
  stored.split('"').list().any(word => record_text.read(word)?.steps.size == step_count)
}

test "after any session, work is scrapped unasked only if it can still be replayed" (
  session: Session,
  is_for_the_coach: Bool,
) {
  set_time_limit(3m)
  tab = open_bench("pump.gccccc.")
  for episode in session { go_through(tab, episode) }
  step_count = tab.count(css(".steps li"))
  loses_nothing = step_count == 0 or is_in_stored_logbook(tab, step_count)
  if is_for_the_coach {
    tab.visit("/#pump.cccccc.2x24")
    tab.click("Try it with the coach")
  } else {
    tab.click("Take a fresh part")
  }

  expect tab.is_visible("Scrap it") != loses_nothing
}

test "a new gasket asks if the logbook couldn't save the test, and warns if it isn't saved itself" {
  tab = open_bench("pump.cccccc.1x8")
  tab.set_storage_full(true)
  test_and_return(tab)
  tab.click("Fit a new gasket")
  tab.click("Fit it")
  expect tab.is_visible("0 clicks") and tab.count(css(".record .alert")) == 1
}

test "pulls that the browser won't save come with a warning, until they're saved" {
  tab = open_bench("pump.cccccc.1x8")
  tab.set_storage_full(true)
  tab.click("Pull bolt 4")
  expect tab.texts(css(".record .alert"))
    == ["This browser won't save your work, so a reload would lose some or all of it."]
  tab.set_storage_full(false)
  tab.click("Pull bolt 2")
  expect tab.count(css(".record .alert")) == 0
  tab.reload()
  expect tab.texts(css(".steps li")) == ["1 at 8", "4 at 24", "2 at 24"]
}

test "after any session, a reload keeps every cover's record, or else it was warned of" (
  session: Session,
) {
  set_time_limit(3m)
  tab = open_bench("pump.gccccc.")
  for episode in session { go_through(tab, episode) }
  pump = tab.texts(css(".steps li"))
  gearbox = List<Text>.filled(session.count(episode => episode == :look_away), "2 at 24")
  is_warned = tab.count(css(".record .alert")) == 1
  expect not is_warned or session.has(:storage_full(true))
  tab.reload()
  expect tab.browser_messages().has("Leave site?") == is_warned
  if is_warned { return }
  tab.click("Water pump 6 bolts")
  expect tab.texts(css(".steps li")) == pump
  tab.click("Gearbox 8 bolts")
  expect tab.texts(css(".steps li")) == gearbox
}
