// What to take away from a debrief: what went wrong, and the sequence that works.
import router
import ./bench
import ./crisscross
import ./findings { Finding }
import ./joint { Joint }
import ./parts { Cover }
import ./seal

pub view Findings(joint: Joint) {
  live rest = findings.findings(joint, :the_rest)

  <section class="findings">
    if not seal.is_sealed(joint) {
      <FindingList title="Why it leaks" found={findings.findings(joint, :why_it_leaks)}/>
      if not @rest.is_empty() { <FindingList title="Also not by the book" found={@rest}/> }
    } else if @rest.is_empty() {
      <h3>"Why it's sealed"</h3>
      <p>
        "The threads were clean, the cover came down level, and the bolts kept their force. "
        "That's what a click is supposed to mean."
      </p>
    } else {
      <FindingList title="It held, but not by the book" found={@rest}/>
    }
  </section>
}

view FindingList(title: Str, found: List<Finding>) {
  <h3>{title}</h3>
  <ul>
    for finding in found {
      <li>
        <h4>{finding.cause.title}</h4>
        <p class="detail">{finding.detail}</p>
        <p class="good">{finding.cause.tip}</p>
      </li>
    }
  </ul>
}

pub view Recipe(cover: Cover) {
  <section class="recipe">
    <h3>"The gradual crisscross"</h3>
    <p>"Brush any dirty threads, and then make every pass in this order:"</p>
    <p class="order">{crisscross.order(cover).map(position => "{position + 1}").join(" → ")}</p>
    <ol>
      for i, pass in crisscross.passes key i {
        <li><b>"{pass.torque} N·m"</b>" to {pass.purpose}"</li>
      }
    </ol>
    <button class="primary" on.click={await try_with_coach(cover)}>"Try it with the coach"</button>
  </section>
}

fn try_with_coach(cover: Cover) {
  if not await bench.take_fresh_part(cover) { return }
  bench.use_coach(true)
  router.push("#")
}
