// A bench on which to tighten a bolted cover, and find out why it leaks.
import router
import site
import widgets/dialog
import widgets/tabs
import widgets/toasts
import ./bench
import ./debrief { Debrief, UnreadableRecord }
import ./logbook { Logbook }
import ./parts { Cover }
import ./record_text
import ./stage { Stage }
import ./toolbox { Toolbox }

const config = site.Config { base: "./" }

// A debrief's address ends with its record, so it can be bookmarked or sent to someone.
view Page() {
  live record = router.fragment()

  <div class="page dark">
    <header class="masthead">
      <hgroup>
        <h1>"Every Wrench Clicked"</h1>
        <p>"So why does the cover leak?"</p>
      </hgroup>
    </header>
    if @record.is_empty() {
      <Bench/>
    } else if record_text.read(@record) is some(job) {
      <Debrief key={@record} job={job}/>
    } else {
      <UnreadableRecord/>
    }
    <dialog.ConfirmDialog/>
    <toasts.ToastList/>
  </div>
}

view Bench() {
  <main>
    <tabs.Tabs
      id="covers"
      aria-label="Covers"
      items={Cover.all}
      selected={bench.cover}
      on.select={bench.choose_cover(value)}
    >
      view label(cover) {
        <span>"{cover.title} " <small>"{cover.bolt_count} bolts"</small></span>
      }
    </tabs.Tabs>
    <tabs.Panel id="covers">
      <div class="bench"><Stage/><Toolbox/></div>
    </tabs.Panel>
    <Logbook/>
  </main>
}
