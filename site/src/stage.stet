// The middle of the bench, where the bolts are pulled.
import ./bench { Swing }
import ./casting { Casting, Level }
import ./edge_view { EdgeView }
import ./joint { Bolt, Joint }
import ./parts { Cover, Position }
import ./ring
import ./units
import ./work
import ./wrench { WrenchShape }
import ./x_ray { XRay }

pub view Stage() {
  <section class="stage" aria-label="The cover">
    <header>
      <p class="commentary" role="status">{commentary(bench.swing)}</p>
      <Switch label="Coach" is_on={bench.is_coached} on.flip={bench.use_coach(value)}/>
      <Switch label="X-ray" is_on={bench.shows_forces} on.flip={bench.show_forces(value)}/>
    </header>
    if bench.advice is some(advice) { <p class="advice" role="status">{advice.words()}</p> }
    <Plan key={work.cover.name} joint={work.job.joint}/>
    <div class="key" class.is-on={bench.shows_forces}><x_ray.Legend/></div>
    <EdgeView joint={work.job.joint}/>
  </section>
}

view Switch(label: Str, is_on: Bool, on.flip: Bool) {
  <label>
    <input type="checkbox" role="switch" checked={is_on} on.change={on.flip(checked)}/>
    {label}
  </label>
}

view Plan(joint: Joint) {
  <div class="plan">
    <svg viewBox={ring.view_box} aria-hidden="true">
      if bench.shows_forces {
        <XRay joint={joint} before={bench.swing?.before else joint}/>
      } else {
        <Casting joint={joint}/>
        for position, bolt in joint.bolts if bolt.is_tightened() key position {
          <ClickTag cover={joint.cover} position={position} bolt={bolt}/>
        }
      }
      <Level joint={joint}/>
      if bench.swing is some(swing) {
        <Wrench key={swing.number} cover={joint.cover} swing={swing}/>
      }
    </svg>
    for position, bolt in joint.bolts key position {
      <BoltButton cover={joint.cover} position={position} bolt={bolt}/>
    }
  </div>
}

fn commentary(latest: Swing?) -> Text {
  swing = latest else return "Press a bolt to pull it until the wrench clicks."
  number = swing.bolt + 1
  if swing.gain == 0 {
    return "Bolt {number} clicked at {swing.torque} N·m without turning."
  }

  angle: Text = if swing.degrees == 0 { "less than 1°" } else { "{swing.degrees}°" }
  "Bolt {number} turned {angle} and clicked at {swing.torque} N·m."
}

view BoltButton(cover: Cover, position: Position, bolt: Bolt) {
  live point = ring.bolt_point(cover, position)

  <button
    class="bolt plain"
    class.next={bench.advice is some(:pull(next)) and next.bolt == position}
    aria-label="Pull bolt {position + 1}"
    aria-description={describe(bolt, bench.shows_forces)}
    style.left="{ring.percent(@point.x)}%"
    style.top="{ring.percent(@point.y)}%"
    on.click={bench.pull(position)}
  ></button>
}

// What the picture says about a bolt, for someone who can't see it.
fn describe(bolt: Bolt, shows_forces: Bool) -> Text {
  if shows_forces { return "{units.kilonewtons(bolt.force)} kN" }
  if bolt.is_tightened() { "Clicked at {bolt.clicked_at} N·m" } else { "Finger tight" }
}

// All that an assembler knows of a bolt is the setting at which it clicked.
view ClickTag(cover: Cover, position: Int, bolt: Bolt) {
  <g
    class="click-tag"
    transform="translate({ring.bolt_point(cover, position, radius: 272.0).pair()})"
  >
    <rect x="-27" y="-13" width="54" height="26" rx="13"/>
    <text>"✓ {bolt.clicked_at}"</text>
  </g>
}

// The wrench swings through the angle that the bolt turned, and ends up over the cover.
view Wrench(cover: Cover, swing: Swing) {
  <g transform="translate({ring.bolt_point(cover, swing.bolt).pair()})">
    <g transform="rotate({ring.bolt_angle(cover, swing.bolt) + 115.0})">
      <g class="wrench" style.--swing="{-swing.degrees}deg">
        <WrenchShape setting={swing.torque}/>
      </g>
    </g>
    <circle class="click-ring" r="34"/>
    <text class="click-word" y="-52">"click"</text>
  </g>
}
