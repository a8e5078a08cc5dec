// Steps and questions that the page tests share.
import test_tabs { BrowserTab, css, open_tab }
import ./record_text

// Opens the page with this record on the bench, so that a test knows which threads are dirty. It's
// muted, since a test that makes a sound has to run in Chromium, which is slow.
pub fn open_bench(record: Str) -> BrowserTab {
  job = record_text.read(record) else panic("the test's record can't be read")
  cover = job.part.cover.name
  tab = open_tab("/")
  tab.store(:tab, "cover", cover)
  tab.store(:tab, cover, record_text.write(job))
  tab.store(:local, "muted", "true")
  tab.reload()
  tab
}

pub fn pull_bolts(tab: BrowserTab, numbers: [Int]) {
  for number in numbers { tab.click("Pull bolt {number}") }
}

pub fn commentary(tab: BrowserTab) -> Text { tab.texts(css(".commentary")).join("") }

// The steps for one pass through the bolts at each torque, as they're written in a record.
pub fn written_passes(numbers: [Int], torques: [Int]) -> Text {
  torques.flat_map(torque => numbers.map(number => "{number}x{torque}")).join("-")
}
