// The dialog in which the cover is put under water and pumped up with air.
import widgets/dialog
import ./assembly { Assembly }
import ./casting { Casting }
import ./joint { Joint }
import ./logbook
import ./record_text
import ./ring
import ./seal
import ./units { tenths }

const time_for_a_tenth_of_a_bar = 90ms

pub view LeakTest(job: Assembly, on.close) {
  var pressure = 0
  live is_over = @pressure == seal.test_pressure

  task pump {
    while @pressure < seal.test_pressure {
      await sleep(time_for_a_tenth_of_a_bar)
      @pressure += 1
    }

    logbook.add(job)
  }

  <dialog.Dialog class="leak-test" aria-label="Leak test" on.close={on.close()}>
    <div class="rig">
      <Tank joint={job.joint} pressure={@pressure}/>
      <div class="readout">
        <PressureGauge pressure={@pressure}/>
        <div class="verdict" role="status">
          if @is_over {
            <Verdict job={job}/>
          } else {
            <h2>"Pumping up…"</h2>
            <p>"The cover has to hold {tenths(seal.test_pressure)} bar. Watch for bubbles."</p>
          }
        </div>
        <a class="button primary" class.waiting={not @is_over} href="#{record_text.write(job)}">
          "See why"
        </a>
        <button on.click={on.close()}>"Back to the bench"</button>
      </div>
    </div>
  </dialog.Dialog>
}

view Verdict(job: Assembly) {
  live clicks = "The wrench clicked {job.click_count().with_noun("time", "times")}"
  live held = seal.pressure_held(seal.weakest_force(job.joint))

  if seal.is_sealed(job.joint) {
    <h2 class="good">"It's sealed"</h2>
    <p>"{@clicks}, and the gasket held {tenths(@held)} bar all the way round."</p>
  } else {
    <h2 class="bad">"It leaks"</h2>
    if @held == 0 {
      <p>"{@clicks}, and air came through at once."</p>
    } else {
      <p>"{@clicks}, but the gasket held only {tenths(@held)} bar."</p>
    }
  }
}

view Tank(joint: Joint, pressure: Int) {
  <svg class="tank" viewBox="-320 -350 640 660" role="img" aria-label="The cover, under water">
    <Casting joint={joint}/>
    <rect class="water" x="-320" y="-350" width="640" height="660"/>
    for spot, force in seal.spot_forces(joint) if seal.pressure_held(force) < pressure key spot {
      rim = ring.point_at(
        ring.spot_angle(joint.cover, spot),
        if spot % 2 == 0 { 253.0 } else { 226.0 },
      )
      <Leak at={rim} spot={spot} excess={pressure - seal.pressure_held(force)}/>
    }
  </svg>
}

// The further the pressure is past what a spot can hold, the bigger its bubbles are.
view Leak(at: ring.Point, spot: Int, excess: Int) {
  <g class="leak" data-spot={spot} transform="translate({at.pair()})">
    <circle class="source" r="7"/>
    for i in 0..6 {
      <circle
        class="air"
        cx={(i * 7 + spot * 5) % 19 - 9}
        cy={-14 - 24 * i}
        r={3.0 + F64(excess * (2 + (i + spot) % 4)) / 16.0}
        style.animation-delay="{-170 * i - 90 * spot}ms"
      />
    }
  </g>
}

// The dial runs from 0 to 4 bar over 240°.
view PressureGauge(pressure: Int) {
  <svg class="gauge" viewBox="-100 -100 200 200" aria-hidden="true">
    <circle class="face" r="94"/>
    for tick in 0..=20 {
      <line
        y1="-84"
        y2={if tick % 5 == 0 { -70 } else { -78 }}
        transform="rotate({12 * tick - 120})"
      />
    }
    for bar in 0..=4 {
      place = ring.point_at(60.0 * F64(bar) - 120.0, 55.0)
      <text x={place.x} y={place.y}>"{bar}"</text>
    }
    <path class="pointer" d="M -4 12 L 0 -76 L 4 12 Z" style.rotate="{6 * pressure - 120}deg"/>
    <circle r="8"/>
    <text class="reading" y="58">"{tenths(pressure)} bar"</text>
  </svg>
}
