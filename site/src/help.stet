// The dialog that explains the model behind the page.
import widgets/dialog
import widgets/shortcuts
import ./envelope
import ./keys
import ./parts { Thread, specified_torque }
import ./seal
import ./units { kilonewtons }

// The usual way to get it wrong: once round the gearbox cover at full torque, with no inspection.
const typical_record = envelope.wrap("gearbox.ccgcccrc.1x24-2x24-3x24-4x24-5x24-6x24-7x24-8x24")

pub view Help(on.close) {
  <dialog.Dialog class="help" aria-label="How it works" on.close={on.close()}>
    <h2 tabindex="-1" autofocus>"A click measures effort, not force"</h2>
    <ul>
      <li>
        <strong>"Threads take their share. "</strong>
        "At {specified_torque} N·m, a clean bolt clamps with {name_force(:clean)}, a gritty one with "
        "{name_force(:gritty)} and a rusty one with {name_force(:rusty)}. They all click."
      </li>
      <li>
        <strong>"Bolts share a gasket. "</strong>
        "Pulling one squeezes it, so the bolts on each side lose a fifth or more of what it gains. "
        "If a bolt turns again at the same setting, that's why."
      </li>
      <li>
        <strong>"A gasket doesn't heal. "</strong>
        "Loading one side tips the cover and pinches it, so keep the bubble near the middle. "
        "Too much torque crushes it. “Fit a new gasket” starts a new try on the same part, with "
        "every bolt finger tight and every thread as you left it."
      </li>
      <li>
        <strong>"The weakest spot decides. "</strong>
        "The cover seals only if the gasket has {kilonewtons(seal.sealing_force)} kN under every "
        "bolt and between every two."
      </li>
      <li>
        <strong>"An audit tries every part. "</strong>
        "It carries out a written instruction on a clean part, and on each placing of the dirty "
        "threads that the bench deals. It approves only if they all seal, and otherwise offers a "
        "remedy. Approval is about leaks alone, so look for its warning that an instruction can "
        "damage the gasket. It assumes an exact wrench, and the bench's share of dirty threads: one "
        "on a pump, two on a gearbox and three on an axle."
      </li>
    </ul>
    <p class="muted">
      "This is a model for teaching. For a real cover, follow its own drawing and torque sequence."
    </p>
    <details>
      <summary>"Keys"</summary>
      <p>"The number keys pull bolts 1 to 9. For 10, 11 and 12, press 0, Q and W."</p>
      <shortcuts.Sheet commands={keys.tool_commands}/>
    </details>
    <footer>
      <a class="button" href="#{typical_record}" on.click={on.close()}>
        "Watch a typical cover fail"
      </a>
      <button class="primary" on.click={on.close()}>"Close"</button>
    </footer>
  </dialog.Dialog>
}

fn name_force(thread: Thread) -> Text { "{kilonewtons(thread.force_at(specified_torque))} kN" }
