// The screen on which a supplier's instruction is audited.
import browser
import icons { Icon }
import router
import ./audit_results { AuditResults }
import ./draft { Draft }
import ./instruction { Instruction }
import ./instruction_form { InstructionForm }
import ./instruction_text
import ./sharing { copy_link }

// `addressed` is the instruction in the page's address, which is the last that had no mistake.
pub view AuditScreen(addressed: Instruction) {
  var draft = Draft(addressed)
  live entered = @draft.instruction()

  task keep_the_address_current {
    restart on @entered

    if @entered is some(valid) and valid != addressed {
      router.replace("#{instruction_text.write(valid)}")
    }
  }

  // Another audit's link may be pasted in, or come back from the history. Typing only ever replaces
  // the address, and the fields are then left as they were typed.
  task refill_the_fields {
    restart on addressed

    if router.arrival != :replaced { @draft = Draft(addressed) }
  }

  <main class="audit">
    <header>
      <hgroup>
        <h2 tabindex="-1" autofocus>"Audit a work instruction"</h2>
        <p>"It's tried on a clean part, and on every part that the bench can deal."</p>
      </hgroup>
      <button class="ghost" disabled={@entered is none} on.click={await share(addressed)}>
        <Icon name={icons.link}/>"Copy link"
      </button>
      <a class="button" href="#"><Icon name={icons.arrow_left}/>"Back to the bench"</a>
    </header>
    <div class="sheets">
      <InstructionForm draft={edit @draft}/>
      if @entered is some(valid) {
        <AuditResults given={valid}/>
      } else {
        <p class="empty">"The results will show once every mistake is put right."</p>
      }
    </div>
  </main>
}

// The browser's own address can lag behind quick typing, so the instruction isn't taken from there.
fn share(given: Instruction) {
  address = window.location.href
  await copy_link("{address.cut('#').0}#{instruction_text.write(given)}", "audit")
}
