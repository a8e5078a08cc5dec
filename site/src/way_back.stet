// Where a debrief was opened from. Its own address is the same from the bench as from an audit.
import browser
import router
import ./instruction_text

// An audit, and the debrief that it opened.
data Detour { audit: Text, debrief: Text }

// These are fragments, and the bench's is empty.
var showing = router.fragment()
var previous: Text? = none
var detour: Detour? = none

pub live is_from_an_audit =
  @detour?.debrief == @showing and instruction_text.read(@previous else "") is not none

task follow_the_address {
  restart on router.fragment()

  if router.fragment() == @showing { return }
  @previous = replace(edit @showing, router.fragment())

  // Editing an audit replaces its address.
  if router.arrival == :replaced and edit @detour is some(detour) and @previous == detour.audit {
    detour.audit = @showing
  }
}

pub fn leave_audit_for(record: Str) { @detour = Detour { audit: @showing, debrief: record } }

// Goes to that audit, or else to the bench. That's a step Back only if it's what is behind this
// screen, which needn't be the previous one. `router.return_to` doesn't compare fragments.
pub fn go() {
  wanted = if @is_from_an_audit and @detour is some(detour) { detour.audit } else { "" }
  if entry_behind() is some(entry)
      and entry.url is some(url)
      and (url.cut('#').1 else "") == wanted {
    _ = window.navigation.traverse_to(entry.key)
  } else {
    router.replace("#{wanted}")
  }
}

// Where the browser's Back leads, if that's known to be in this visit.
fn entry_behind() -> NavigationHistoryEntry? {
  if not window.supports("navigation") { return none }
  here = try window.navigation.current_entry
  window.navigation.entries().first_where(it => it.index == here.index - 1.0 and it.same_document)
}
