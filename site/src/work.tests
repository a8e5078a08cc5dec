// What the tab keeps through a reload. bench.tests has what happens when it can't.
import test_tabs { BrowserTab, css, open_blank_tab, open_tab }
import ./envelope
import ./page_helpers { open_bench, pull_bolts }

with test_tabs

test "each cover keeps its own work, through a reload too" {
  tab = open_bench("gearbox.cccccccc.1x24")
  tab.click("Rear axle 12 bolts")
  expect tab.count(css(".bolt")) == 12 and tab.count(css(".click-tag")) == 0
  tab.click("8 N·m")
  pull_bolts(tab, [12])
  tab.click("Water pump 6 bolts")
  tab.click("Rear axle 12 bolts")
  tab.reload()
  expect tab.texts(css(".click-tag")) == ["✓ 8"] and tab.value("Torque") == "8"
  tab.click("Gearbox 8 bolts")
  expect tab.texts(css(".click-tag")) == ["✓ 24"]
}

test "a saved job that's damaged, or is another cover's, gives way to a fresh part" {
  cut_short = envelope.wrap("gearbox.cccccccc.1x24-5x24").replace("-5x24", "")
  tab = open_tab("/")
  tab.store(:tab, "gearbox", each("gearbox.cc.9x99", "pump.cccccc.1x24", cut_short))
  tab.reload()
  expect tab.count(css(".bolt")) == 8 and tab.count(css(".click-tag")) == 0
}

test "a job that was saved before there were envelopes is still on the bench" {
  tab = open_tab("/")
  tab.store(:tab, "gearbox", "gearbox.cccccccc.1x8-5x8")
  tab.reload()
  expect tab.texts(css(".steps li")) == ["1 at 8", "5 at 8"]
}

const saved_pump = "25-741862764.pump.ccgccc.i3-b3-1x8-4x8"
const its_steps: List<Text> = ["saw 3", "brushed 3", "1 at 8", "4 at 8"]

// The keys and values are written out, since browsers already have them.
fn open_saved_tab(cover: Str, torque: Str) -> BrowserTab {
  tab = open_blank_tab()
  tab.store(:tab, "cover", cover)
  tab.store(:tab, "torque", torque)
  tab.store(:tab, "pump", saved_pump)
  tab.store(:local, "logbook", "\{\"records\":[\"{saved_pump}\"]}")
  tab.visit("/")
  tab
}

fn chosen_cover(tab: BrowserTab) -> List<Text> {
  tab.texts(css("[aria-label=Covers] [aria-selected=true]"))
}

test "the page opens with the cover, setting, job and leak test that were saved" {
  tab = open_saved_tab("pump", "16")
  expect chosen_cover(tab) == ["Water pump 6 bolts"] and tab.value("Torque") == "16"
  expect tab.texts(css(".steps li")) == its_steps
  expect tab.count(css(".logbook tbody tr")) == 1
  expect tab.texts(css(".logbook tbody td"))[..3] == ["Water pump", "Leaks", "2"]
}

test "a saved cover and setting that make no sense give way to the usual ones, and lose no job" {
  tab = open_saved_tab("lid", "99")
  expect chosen_cover(tab) == ["Gearbox 8 bolts"] and tab.value("Torque") == "24"
  expect tab.is_visible("0 clicks") and tab.count(css(".steps li")) == 0
  tab.click("Water pump 6 bolts")
  expect tab.texts(css(".steps li")) == its_steps
}

test "choosing a cover saves every job, even one that's untouched or was refused before" {
  tab = open_bench("pump.cccccc.")
  tab.set_storage_full(true)
  pull_bolts(tab, [1])
  tab.set_storage_full(false)
  expect tab.count(css(".record .alert")) == 1 and tab.stored(:tab, "axle") is none
  tab.click("Gearbox 8 bolts")
  expect tab.count(css(".record .alert")) == 0 and tab.stored(:tab, "axle") is not none
  expect (tab.stored(:tab, "pump") else "").ends_with(".1x24")
}
