// Two replays that play side by side: the learner's, and the crisscross on the same part.
import icons { Icon }
import viewport
import ./assembly { Assembly }
import ./force_bars { ForceBars }
import ./history_chart { HistoryChart, Scale }
import ./instruction
import ./playback { Frame }
import ./result_badge { ResultBadge }
import ./ring
import ./seal
import ./x_ray { XRay }

table Speed | label: Str | frame_time: Duration {
  slow      | "Slow"     | 1600ms
  normal    | "Normal"   | 700ms
  fast      | "Fast"     | 200ms
}

// The replays stay side by side on a phone, which leaves each drawing about 165 pixels.
live is_narrow = viewport.width < 544

pub view Comparison(job: Assembly) {
  live yours = playback.frames(job)
  live model = playback.frames(instruction.by_the_book(job.part.cover).carry_out(job.part))
  live scale = history_chart.scale_for(@yours, @model, if @is_narrow { :narrow } else { :wide })
  live last = @scale.steps
  var frame = 0
  var followed = weakest_bolt(job)
  var speed = Speed.normal
  var is_playing = not Window.matches_media("(prefers-reduced-motion: reduce)")

  task play {
    run while @is_playing
    restart on @speed

    while @frame < @last {
      await sleep(@speed.frame_time)
      @frame += 1
    }

    @is_playing = false
  }

  fn toggle() {
    if @frame == @last { @frame = 0 }
    @is_playing = not @is_playing
  }

  fn go_to(wanted: Int) {
    @is_playing = false
    @frame = wanted.clamp(0, @last)
  }

  <div class="transport">
    <button class="primary play" on.click={toggle()}>
      <Icon name={if @is_playing { icons.pause } else { icons.play }}/>
      if @is_playing { "Pause" } else if @frame == @last { "Replay" } else { "Play" }
    </button>
    <button class="icon" aria-label="Step back" on.click={go_to(@frame - 1)}>
      <Icon name={icons.step_back}/>
    </button>
    <button class="icon" aria-label="Step forward" on.click={go_to(@frame + 1)}>
      <Icon name={icons.step_forward}/>
    </button>
    <input
      type="range"
      aria-label="Step"
      min="0"
      max={@last}
      value={@frame}
      on.input={go_to(value)}
    />
    <p class="counter">"Step {@frame} of {@last}"</p>
    <div class="segmented" role="group" aria-label="Speed">
      for choice in Speed.all {
        <button aria-pressed={@speed == choice} on.click={@speed = choice}>{choice.label}</button>
      }
    </div>
  </div>
  <div class="sides">
    <Side
      class="yours"
      title="Your sequence"
      frames={@yours}
      frame={@frame}
      followed={@followed}
      scale={@scale}
    />
    <Side
      class="model"
      title="Gradual crisscross"
      frames={@model}
      frame={@frame}
      followed={@followed}
      scale={@scale}
    />
  </div>
  <footer>
    <x_ray.Legend is_small={@is_narrow}/>
    <label>
      "The amber line follows"
      <select value={edit @followed}>
        for position in 0..job.joint.bolts.size {
          <option value={position}>"bolt {position + 1}"</option>
        }
      </select>
    </label>
  </footer>
}

fn weakest_bolt(job: Assembly) -> Int {
  forces = job.joint.forces()
  List.filled_by(forces.size, i => i).min_by(i => forces[i]) else 0
}

// The shorter replay stays on its last frame while the other plays out.
view Side(title: Str, frames: List<Frame>, frame: Int, followed: Int, scale: Scale, ...section) {
  live index = min(frame, frames.size - 1)
  live now = frames[@index]
  live is_over = @index == frames.size - 1

  <section aria-label={title} ...>
    <header>
      <h3>{title}</h3>
      if @is_over {
        <ResultBadge is_sealed={seal.is_sealed(@now.joint)}/>
      } else {
        <span class="badge">"Tightening"</span>
      }
    </header>
    <svg viewBox={ring.view_box} aria-hidden="true">
      <XRay
        joint={@now.joint}
        before={if frame > @index { @now.joint } else { @now.before }}
        is_small={@is_narrow}
      />
      <Trail
        now={@now}
        positions={playback.recent_pulls(frames[..=@index], @now.joint.bolts.size)}
      />
    </svg>
    <ForceBars joint={@now.joint} scale={scale.force}/>
    <HistoryChart frames={frames} index={@index} followed={followed} scale={scale}/>
    <p class="caption">{@now.caption()}</p>
  </section>
}

// The path that the wrench has taken over its last pass.
view Trail(now: Frame, positions: List<Int>) {
  live points = positions.map(position => ring.bolt_point(now.joint.cover, position, radius: 76.0))

  for i in 1..@points.size {
    <path
      class="trail"
      d="M {@points[i - 1].pair()} L {@points[i].pair()}"
      opacity={F64(i + 2) / F64(@points.size + 1)}
    />
  }
  if @points.last() is some(tip) { <circle class="tip" cx={tip.x} cy={tip.y} r="8"/> }
}
