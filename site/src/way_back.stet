// Where a debrief was opened from. Its own address is the same from the bench as from an audit.
import router
import ./instruction_text

// These are fragments, and the bench's is empty.
var showing = router.fragment()
var previous: Text? = none
var opened_by_an_audit: Text? = none

live is_an_audits_part = @opened_by_an_audit == @showing

pub live is_from_an_audit =
  @is_an_audits_part and instruction_text.read(@previous else "") is not none

task follow_the_address {
  restart on router.fragment()

  if router.fragment() != @showing { @previous = replace(edit @showing, router.fragment()) }
}

pub fn leave_audit_for(record: Str) { @opened_by_an_audit = record }

// Goes to that audit, or else to the bench. `return_to` doesn't compare fragments, and goes Back to
// whichever screen came before, so it's only for when that's the right one.
pub fn go() {
  if @is_from_an_audit or (@previous == "" and not @is_an_audits_part) {
    router.return_to("#{@previous else ""}")
  } else {
    router.replace("#")
  }
}
