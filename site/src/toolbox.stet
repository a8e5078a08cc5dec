// The controls beside the cover.
import icons { Icon }
import ./bench
import ./inspector { Inspector }
import ./instruction
import ./instruction_text
import ./leak_test { LeakTest }
import ./parts
import ./pull_list { PullList }
import ./work
import ./wrench { WrenchShape }

const presets: List<Int> = [8, 16, 24]

pub view Toolbox() {
  <aside class="toolbox" aria-label="Tools">
    <WorkOrder/>
    <Inspection/>
    <WrenchSetting/>
    <Record/>
    <Testing/>
    <div class="elsewhere">
      <button
        class="ghost"
        disabled={work.job.click_count() == 0}
        on.click={await bench.fit_new_gasket()}
      >
        <Icon name={icons.circle_dashed}/>
        "Fit a new gasket"
      </button>
      <button class="ghost" on.click={_ = await bench.take_fresh_part(work.cover)}>
        <Icon name={icons.rotate_ccw}/>
        "Take a fresh part"
      </button>
      <a class="button ghost" href="#{instruction_text.write(instruction.once_round(work.cover))}">
        <Icon name={icons.clipboard_check}/>
        "Audit an instruction"
      </a>
    </div>
  </aside>
}

view WorkOrder() {
  <section class="work-order">
    <h2>"Work order"</h2>
    <p>
      "Tighten all {work.cover.bolt_count} bolts to "
      <strong>"{parts.specified_torque} N·m"</strong>
      ", in any order and as many passes as you like. The cover mustn't leak."
    </p>
  </section>
}

view Inspection() {
  var is_open = false
  live inspected = work.job.joint.bolts.count(bolt => bolt.is_inspected)

  <section class="inspection">
    <button on.click={@is_open = true}><Icon name={icons.search}/>"Inspect the threads"</button>
    <p class="muted">"{@inspected} of {work.cover.bolt_count} inspected"</p>
  </section>
  if @is_open { <Inspector on.close={@is_open = false}/> }
}

view WrenchSetting() {
  <section class="setting">
    <h2>"Set the wrench, and pull"</h2>
    <div class="row">
      <output for="torque">"{work.torque}" <small>" N·m"</small></output>
      <div class="segmented end" role="group" aria-label="Usual settings">
        for preset in presets {
          <button
            aria-label="{preset} N·m"
            aria-pressed={work.torque == preset}
            on.click={bench.set_torque(preset)}
          >
            "{preset}"
          </button>
        }
      </div>
    </div>
    <svg viewBox="-30 -30 334 60" aria-hidden="true"><WrenchShape setting={work.torque}/></svg>
    <input
      id="torque"
      type="range"
      aria-label="Torque"
      min={parts.lowest_torque}
      max={parts.highest_torque}
      value={work.torque}
      on.input={bench.set_torque(value)}
    />
  </section>
}

view Record() {
  <section class="record">
    <div class="row">
      <h2>"The record"</h2>
      <p class="muted">{work.job.click_count().with_noun("click", "clicks")}</p>
    </div>
    if not work.is_saved {
      <p class="alert warning" role="alert">
        "This browser won't save your work, so a reload would lose some or all of it."
      </p>
    }
    if work.job.steps.is_empty() {
      <p class="muted">"Every pull is written here, so that it can be replayed."</p>
    } else {
      <PullList steps={work.job.steps}/>
    }
  </section>
}

view Testing() {
  var is_open = false

  <button class="primary large" on.click={@is_open = true}>
    <Icon name={icons.droplets}/>
    "Run the leak test"
  </button>
  if @is_open { <LeakTest job={work.job} on.close={@is_open = false}/> }
}
