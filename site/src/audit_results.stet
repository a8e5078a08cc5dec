// What an audit found.
import ./audit { Audit }
import ./instruction { Instruction }

pub view AuditResults(given: Instruction) {
  live found = Audit(given)

  <section class="results" aria-label="The results">
    <div role="status">
      if @found.is_approved() {
        <h3 class="good">"Approved"</h3>
      } else {
        <h3 class="bad">"Not approved"</h3>
      }
      <p class="tally">"{@found.leak_count()} of {@found.delivered.size} deliveries leak."</p>
    </div>
  </section>
}
