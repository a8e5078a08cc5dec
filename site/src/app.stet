// A bench on which to tighten a bolted cover, and find out why it leaks.
import icons { Icon }
import router
import site
import widgets/dialog
import widgets/tabs
import widgets/toasts
import ./audit_screen { AuditScreen }
import ./bench
import ./debrief { Debrief }
import ./help { Help }
import ./instruction_text
import ./keys
import ./logbook { Logbook }
import ./parts { Cover }
import ./record_text
import ./sound
import ./stage { Stage }
import ./toolbox { Toolbox }
import ./work

const config = site.Config { base: "./" }

// A debrief's address ends with its record, and an audit's with its instruction, so either can be
// bookmarked or sent to someone.
view Page() {
  live record = router.fragment()

  <div class="page dark" on.keydown={if @record.is_empty() { keys.press(event) }}>
    <Masthead/>
    if @record.is_empty() {
      // A new key closes the bench's dialogs, which would be about work that has since changed.
      <Bench key={work.catch_up_count}/>
    } else if record_text.read(@record) is some(job) {
      <Debrief key={@record} job={job} is_known_whole={record_text.is_known_whole(@record)}/>
    } else if instruction_text.read(@record) is some(addressed) {
      <AuditScreen addressed={addressed}/>
    } else {
      <UnreadableLink/>
    }
    <dialog.ConfirmDialog/>
    <toasts.ToastList/>
  </div>
}

view Masthead() {
  var shows_help = false

  <header class="masthead">
    <hgroup>
      <h1>"Every Wrench Clicked"</h1>
      <p>"So why does the cover leak?"</p>
    </hgroup>
    <button
      class="ghost icon"
      aria-label="Mute"
      aria-pressed={sound.is_muted}
      on.click={sound.toggle()}
    >
      <Icon name={if sound.is_muted { icons.volume_x } else { icons.volume_2 }}/>
    </button>
    <button class="ghost" aria-label="How it works" on.click={@shows_help = true}>
      <Icon name={icons.info}/>
      <span class="wide-only">"How it works"</span>
    </button>
  </header>
  if @shows_help { <Help on.close={@shows_help = false}/> }
}

view Bench() {
  <main>
    <tabs.Tabs
      id="covers"
      aria-label="Covers"
      items={Cover.all}
      selected={work.cover}
      on.select={bench.choose_cover(value)}
    >
      view label(cover) {
        <span>"{cover.title} " <small>"{cover.bolt_count} bolts"</small></span>
      }
    </tabs.Tabs>
    <tabs.Panel id="covers">
      <div class="bench"><Stage/><Toolbox/></div>
    </tabs.Panel>
    <Logbook/>
  </main>
}

// The address is neither a debrief's nor an audit's.
view UnreadableLink() {
  <main class="empty">
    <h2>"This link's record can't be read"</h2>
    <p>"Part of the address may have been cut off or changed."</p>
    <a class="button primary" href="#">"Go to the bench"</a>
  </main>
}
