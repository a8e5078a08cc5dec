// The fields in which a supplier's instruction is entered.
import icons { Icon }
import ./draft { Draft, DraftPass, OrderChoice }
import ./instruction { most_passes }
import ./parts { Cover }

pub view InstructionForm(edit draft: Draft) {
  <section class="instruction" aria-label="The instruction">
    <h3>"The instruction"</h3>
    <label>
      "Cover"
      <select value={edit @draft.cover}>
        for cover in Cover.all {
          <option value={cover.name}>"{cover.title}, {cover.bolt_count} bolts"</option>
        }
      </select>
    </label>
    <label>
      <input type="checkbox" checked={edit @draft.is_brushed}/>
      "Brush dirty threads first"
    </label>
    <ol tabindex="-1">
      for i, _ in @draft.passes key i {
        <PassFields
          number={i + 1}
          pass={edit @draft.passes[i]}
          cover={@draft.cover}
          is_the_only_one={@draft.passes.size == 1}
          on.remove={_ = @draft.passes.remove(i)}
        />
      }
    </ol>
    <button
      disabled={@draft.passes.size == most_passes}
      on.click={@draft.passes.push(@draft.passes[@draft.passes.size - 1])}
    >
      <Icon name={icons.plus}/>"Add a pass"
    </button>
  </section>
}

view PassFields(number: Int, edit pass: DraftPass, cover: Cover, is_the_only_one: Bool, on.remove) {
  live mistakes = @pass.mistakes(cover)

  <li class="pass">
    <b>"Pass {number}"</b>
    <div class="input">
      <input
        inputmode="numeric"
        autocomplete="off"
        aria-label="Torque of pass {number}"
        aria-invalid={not @pass.torque_mistakes().is_empty()}
        value={edit @pass.torque}
      />
      <span>"N·m"</span>
    </div>
    <select aria-label="Order of pass {number}" value={edit @pass.choice}>
      for choice in OrderChoice.all { <option value={choice.name}>{choice.label}</option> }
    </select>
    <button
      class="ghost icon"
      aria-label="Remove pass {number}"
      disabled={is_the_only_one}
      on.click={on.remove()}
    >
      <Icon name={icons.x}/>
    </button>
    if @pass.choice == :typed {
      <input
        class="bolts"
        autocomplete="off"
        placeholder="Bolt numbers, with spaces or commas"
        aria-label="Bolts of pass {number}"
        aria-invalid={not @pass.order_mistakes(cover).is_empty()}
        value={edit @pass.bolts}
      />
    } else {
      <p class="bolts muted">
        {@pass.order(cover).bolts(cover).map(bolt => "{bolt + 1}").join(", ")}
      </p>
    }
    if not @mistakes.is_empty() {
      <p class="mistakes bad" role="alert">{@mistakes.join(" ")}</p>
    }
  </li>
}
