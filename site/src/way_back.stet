// Where a debrief was opened from. Its own address is the same from the bench as from an audit.
import browser
import router
import ./instruction_text

// An audit, with any edits that it's had since, and the debrief that it opened.
data Detour { audit: Text, debrief: Text }

// How this visit came to the screen that's showing. Each screen is named by its address's fragment,
// and the bench's is empty. Only the latest detour is remembered.
data Journey { showing: Text, previous: Text = "", detour: Detour? = none }

// A debrief leads back to an audit if that audit opened it, and the step to it was from an audit.
// The same debrief leads to the bench if it's reached from anywhere else, or reloaded.
fn Journey.audit_to_return_to(self) -> Text? {
  detour = try @detour
  if detour.debrief != @showing or instruction_text.read(@previous) is none { return none }
  detour.audit
}

fn Journey.move_to(edit self, screen: Str, arrival: router.Arrival) {
  if screen == @showing { return }
  @previous = replace(edit @showing, screen)

  // Editing an audit replaces its address.
  if arrival == :replaced and edit @detour is some(detour) and @previous == detour.audit {
    detour.audit = @showing
  }
}

var journey = Journey { showing: router.fragment() }

pub live is_from_an_audit = @journey.audit_to_return_to() is not none

task note_each_move {
  restart on router.fragment()

  @journey.move_to(router.fragment(), router.arrival)
}

pub fn leave_audit_for(record: Str) {
  @journey.detour = Detour { audit: @journey.showing, debrief: record }
}

// Goes to that audit, or else to the bench. That's a step Back only if it's what is behind this
// screen, which needn't be the previous one. `router.return_to` doesn't compare fragments.
pub fn go() {
  wanted = @journey.audit_to_return_to() else ""
  if entry_behind() is some(entry)
      and entry.url is some(url)
      and (url.cut('#').1 else "") == wanted {
    _ = window.navigation.traverse_to(entry.key)
  } else {
    router.replace("#{wanted}")
  }
}

// Where the browser's Back leads, if that's known to be in this visit.
fn entry_behind() -> NavigationHistoryEntry? {
  if not window.supports("navigation") { return none }
  here = try window.navigation.current_entry
  window.navigation.entries().first_where(it => it.index == here.index - 1.0 and it.same_document)
}
