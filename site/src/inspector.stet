// The dialog in which threads are inspected and brushed, one bolt at a time.
import icons { Icon }
import widgets/dialog
import widgets/tabs
import ./bench
import ./joint { Bolt }
import ./parts { Position, Thread }
import ./thread_picture { ThreadPicture }
import ./work

pub view Inspector(on.close) {
  var position: Position = 0
  live bolts = work.job.joint.bolts

  // A finger-tight bolt comes out as soon as it's chosen. A tight one waits to be asked for.
  fn look_at(chosen: Position) {
    @position = chosen
    bolt = @bolts[chosen]
    if not bolt.is_tightened() and not bolt.is_inspected { bench.inspect(chosen) }
  }

  fn first_to_show() -> Position {
    if bench.advice is some(:back_out(wanted)) { return wanted }
    @bolts.find_where(bolt => needs_attention(bolt)) else 0
  }

  <dialog.Dialog class="inspector" aria-label="Inspect the threads" on.close={on.close()}>
    <h2 on.mount={look_at(first_to_show())}>"Bolt {@position + 1} under the magnifier"</h2>
    <tabs.Tabs
      id="threads"
      aria-label="Bolts"
      items={List.filled_by(@bolts.size, i => i)}
      selected={@position}
      on.select={look_at(value)}
    >
      view label(i) {
        <span class="tab" class.seen={@bolts[i].is_inspected}>"{i + 1}"</span>
      }
    </tabs.Tabs>
    <tabs.Panel id="threads"><Specimen key={@position} position={@position}/></tabs.Panel>
    <footer>
      <button on.click={on.close()}>"Done"</button>
      <button
        id="next-bolt"
        class="primary"
        autofocus
        on.click={look_at(work.cover.next(@position))}
      >
        "Next bolt"
        <Icon name={icons.arrow_right}/>
      </button>
    </footer>
  </dialog.Dialog>
}

fn needs_attention(bolt: Bolt) -> Bool { not bolt.is_inspected or bolt.thread != :clean }

view Specimen(position: Position) {
  live bolt = work.job.joint.bolts[position]

  if @bolt.is_tightened() {
    <div class="lens"><p>"This bolt is tight, so its thread is hidden in the housing."</p></div>
    <div class="finding">
      <p role="status">"If you back it out, you'll have to tighten it again."</p>
      <button
        on.click={
          bench.inspect(position)
          Window.focus("next-bolt")
        }
      >
        "Back it out"
      </button>
    </div>
  } else {
    <div class="lens">
      <ThreadPicture
        dirt={work.job.part.threads[position]}
        is_brushed={@bolt.thread == :clean}
        seed={position}
      />
    </div>
    <div class="finding">
      <p role="status">{appearance(@bolt.thread)}</p>
      if @bolt.thread != :clean {
        <button
          on.click={
            bench.brush(position)
            Window.focus("next-bolt")
          }
        >
          <Icon name={icons.brush_cleaning}/>
          "Brush it"
        </button>
      }
    </div>
  }
}

table appearance(thread: Thread) -> Str {
  :clean  => "The thread is bright, with a light film of oil."
  :gritty => "There's casting sand packed into the thread."
  :rusty  => "The thread is dry and rough with rust."
}
