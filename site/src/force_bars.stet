// A bar for each bolt, as long as the force that its click promised, split by where that went.
import ./joint { Joint }
import ./units { kilonewtons }

// `scale` is the force that fills a bar.
pub view ForceBars(joint: Joint, scale: Int) {
  <div class="bars">
    <ol aria-label="The force in each bolt, in kN">
      for position, bolt in joint.bolts key position {
        ledger = bolt.ledger()
        <li>
          <b>"{position + 1}"</b>
          <span class="track">
            <i class="actual" style.width="{100 * ledger.actual / scale}%"></i>
            <i class="relaxed" style.width="{100 * ledger.relaxed / scale}%"></i>
            <i class="absorbed" style.width="{100 * ledger.absorbed / scale}%"></i>
          </span>
          <span class="figure">{kilonewtons(ledger.actual)}</span>
        </li>
      }
    </ol>
    <p>
      <span><i class="actual"></i>"clamping"</span>
      <span><i class="relaxed"></i>"lost to neighbors"</span>
      <span><i class="absorbed"></i>"lost in the thread"</span>
    </p>
  </div>
}
