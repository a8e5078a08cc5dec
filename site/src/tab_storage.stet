// What this tab keeps, for all of its visits to the page.
//
// Each of Chromium's processes has its own cache of a tab's storage, and isn't told of another's
// writes. So Back can lead to a visit that reads old values, even after a reload. Local storage has
// no such fault, so once the page has been left, the tab keeps a spare there to put its own right.
import json { Json }
import page

const stamp_key = "stamp"
const showing_prefix = "showing/"
const spare_prefix = "tab/"

// Nothing tells a page that its tab has closed, so a spare is cleared away once it's this old.
const spare_lifetime = 24h

// Which spare is this tab's, and how many of its writes the tab's storage has.
data Stamp is Json { tab_id: Text, revision: Int = 0 }
data Spare is Json { revision: Int, written_at: Moment, values: Map<Text, Text> }

pub fn get(key: Str) -> Text? { Storage.get(:tab, key) }

// Keeps these keys the same in all of the tab's visits. Other pages of the same site share the
// tab's storage, and their keys are left alone.
//
// Back and Forward can bring the page back just as it was left, after another visit has worked on.
// `on.outside_change` is then told which keys that visit changed.
pub helper shared_keys(keys: List<Text>, on.outside_change: List<Text>) {
  // Each visit has a key of its own, since one may appear before the last has heard that it's left.
  var showing_key = showing_prefix + page.uuid()

  // The values as this visit last saw them.
  var known = values_of(keys)

  // Returns false if the browser refuses.
  pub fn set(key: Str, value: Str) -> Bool {
    if not write(keys, key, value) { return false }
    @known[key] = value
    true
  }

  task come_and_go {
    part_from_any_original()
    loop {
      changed = arrive()
      if not changed.is_empty() { on.outside_change(changed) }
      await Window.wait_for(["pagehide"])
      leave()
      await Window.wait_for(["pageshow"])
    }
  }

  // Brings the tab's storage up to date, and returns the keys that other visits have changed.
  fn arrive() -> List<Text> {
    _ = Storage.set(:tab, @showing_key, "")
    take_up_later_spare()
    clear_old_spares()
    before = replace(edit @known, values_of(keys))
    @known.keys().filter(key => @known.get(key) != before.get(key))
  }

  fn leave() {
    _ = Storage.set(:tab, @showing_key, none)
    if stamp() is none or later_spare() is not none { put_stamp(new_stamp()) }
  }
}

// If the page loads while another visit is showing, this tab is a duplicate of that one's, and
// mustn't share its spare.
fn part_from_any_original() {
  for key in Storage.keys(:tab) {
    if key.starts_with(showing_prefix) {
      _ = Storage.set(:tab, key, none)
      _ = Storage.set(:tab, stamp_key, none)
    }
  }
}

fn write(keys: [Text], key: Str, value: Str) -> Bool {
  require keys.has(key)

  if not Storage.set(:tab, key, value) { return false }
  write_spare(keys)
  true
}

// A tab has no stamp until it first leaves the page, and needs no spare until then.
fn write_spare(keys: [Text]) {
  last = stamp() else return
  next = if later_spare() is none {
    Stamp { ..last, revision: last.revision + 1 }
  } else {
    new_stamp()
  }

  spare = Spare { revision: next.revision, written_at: Clock.now(), values: values_of(keys) }
  _ = Storage.set(:local, spare_prefix + next.tab_id, json.encode(spare))
  put_stamp(next)
}

fn take_up_later_spare() {
  if stamp() is some(last) and later_spare() is some(spare) {
    for key, value in spare.values { _ = Storage.set(:tab, key, value) }
    put_stamp(Stamp { ..last, revision: spare.revision })
  }
}

fn values_of(keys: [Text]) -> Map<Text, Text> {
  var found = Map<Text, Text>()
  for key in keys {
    if get(key) is some(value) { found[key] = value }
  }

  found
}

fn stamp() -> Stamp? { json.try_decode<Stamp>(try get(stamp_key)) }

fn new_stamp() -> Stamp { Stamp { tab_id: page.uuid() } }

fn put_stamp(next: Stamp) { _ = Storage.set(:tab, stamp_key, json.encode(next)) }

fn read_spare(key: Str) -> Spare? { json.try_decode<Spare>(try Storage.get(:local, key)) }

// On arriving, that's another visit's work. At any other time it's from a duplicate that was made
// while the tab was on another site, and a new stamp parts the two.
fn later_spare() -> Spare? {
  last = try stamp()
  spare = try read_spare(spare_prefix + last.tab_id)
  if spare.revision > last.revision { spare } else { none }
}

fn clear_old_spares() {
  for key in Storage.keys(:local) {
    if key.starts_with(spare_prefix) and read_spare(key) is some(spare) {
      if Clock.now() - spare.written_at > spare_lifetime { _ = Storage.set(:local, key, none) }
    }
  }
}
