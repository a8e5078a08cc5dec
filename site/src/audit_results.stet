// What an audit found.
import router
import ./assembly { Assembly }
import ./audit { Audit }
import ./instruction { Instruction }
import ./instruction_text
import ./leak_map { LeakMap }
import ./parts { Part }
import ./record_text
import ./remedy { Remedy }
import ./result_badge { ResultBadge }
import ./seal
import ./units { kilonewtons, listed, lost_kilonewtons }
import ./way_back

pub view AuditResults(given: Instruction) {
  live found = Audit(given)
  live worst = @found.worst()
  live offer = remedy.for_audit(@found)

  <section class="results" aria-label="The results" tabindex="-1">
    <div class="finding" role="status">
      if @found.is_approved() {
        <h3 class="good">"Approved"</h3>
      } else {
        <h3 class="bad">"Not approved"</h3>
      }
      <p class="tally">"{@found.leak_count()} of {@found.delivered.size} deliveries leak."</p>
      <DamageWarning subject="This instruction" loss={@found.greatest_loss()}/>
    </div>
    if @offer is some(offer) { <Offer offer={offer}/> }
    <LeakMap part={@found.clean.part} counts={@found.leaks_by_spot()}/>
    <div class="parts">
      <TriedPart class="clean" name="clean part" job={@found.clean}/>
      <TriedPart class="worst" name="worst delivery" job={@worst}/>
      <p class="muted">
        "The gasket needs {kilonewtons(seal.sealing_force)} kN all the way round. "
        "The audit assumes an exact wrench, and the bench's share of dirty threads."
      </p>
    </div>
  </section>
}

// Applying it is a step in the history, so Back brings back what the supplier wrote.
view Offer(offer: Remedy) {
  live loss = Audit(offer.instruction).greatest_loss()

  <div class="remedy">
    <div class="words">
      <p>{offer.words()}</p>
      <DamageWarning subject="The changed instruction" loss={@loss}/>
    </div>
    <button class="primary" on.click={router.step("#{instruction_text.write(offer.instruction)}")}>
      "Apply the remedy"
    </button>
  </div>
}

// Approval is about leaks alone, and a damaged gasket may still seal.
view DamageWarning(subject: Str, loss: Int) {
  if loss > 0 {
    <p class="damage">"{subject} can damage the gasket, by up to {lost_kilonewtons(loss)} kN."</p>
  }
}

view TriedPart(name: Str, job: Assembly, ...article) {
  live record = record_text.write(job)

  <article ...>
    <header>
      <h4>"The {name}"</h4>
      <ResultBadge is_sealed={seal.is_sealed(job.joint)}/>
    </header>
    <p>{name_dirt(job.part)}</p>
    <p>"Its weakest spot has {seal.describe_weakest_spot(job.joint)}."</p>
    <a href="#{@record}" on.click={way_back.leave_audit_for(@record)}>"Debrief the {name}"</a>
  </article>
}

fn name_dirt(part: Part) -> Text {
  var dirty = List<Text>()
  for position, thread in part.threads {
    if thread != :clean { dirty.push("bolt {position + 1} {thread.name}") }
  }

  if dirty.is_empty() { "It has no dirty thread." } else { "It comes with {listed(dirty)}." }
}
