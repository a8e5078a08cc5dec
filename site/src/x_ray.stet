// The forces that nobody on the line can see. This draws inside an <svg> of ring.view_box.
import ./joint { Joint }
import ./parts
import ./ring
import ./seal
import ./units { kilonewtons }

const gasket_radius = 138.0

// The gasket's groove is full when it's pressed hard enough to seal.
const groove_width = 26.0

// `before` is the joint one step earlier, for showing what that step took from each bolt. A
// small X-ray has room for one figure at each bolt, so its dials have the bolts' numbers.
pub view XRay(joint: Joint, before: Joint, is_small: Bool = false) {
  <circle class="plate" r="252"/>
  <circle class="groove" r={gasket_radius} stroke-width={groove_width}/>
  for spot, force in seal.spot_forces(joint) key spot {
    <path
      class="spot"
      class.holds={force >= seal.sealing_force}
      d={ring.arc(
        ring.spot_angle(joint.cover, spot),
        180.0 / F64(joint.bolts.size) - 1.2,
        gasket_radius,
      )}
      style.stroke-width="{groove_width * F64(force) / F64(seal.sealing_force)}px"
    />
  }
  for position, bolt in joint.bolts key position {
    if joint.damage[position].loss() > 0 {
      <g transform="translate({ring.bolt_point(joint.cover, position, radius: gasket_radius).pair()})">
        <path class="scar" d="M -7 -7 L 7 7 M 7 -7 L -7 7"/>
      </g>
    }
    if not is_small {
      number = ring.bolt_point(joint.cover, position, radius: 100.0)
      <text class="position" x={number.x} y={number.y}>"{position + 1}"</text>
    }
    <g transform="translate({ring.bolt_point(joint.cover, position).pair()})">
      <Gauge force={bolt.force} is_dirty={bolt.thread != :clean}/>
      if is_small {
        <text class="position in-dial">"{position + 1}"</text>
      } else {
        <text class="force">{kilonewtons(bolt.force)}</text>
      }
    </g>
    <Change
      at={ring.bolt_point(joint.cover, position, radius: if is_small { 288.0 } else { 280.0 })}
      by={bolt.force - before.bolts[position].force}
      is_enlarged={is_small}
    />
  }
}

// The dial goes all the way round when the bolt has the force that the drawing calls for.
view Gauge(force: Int, is_dirty: Bool) {
  <circle class="dial" class.dirty={is_dirty} r="35"/>
  <circle
    class="needle"
    r="35"
    pathLength="100"
    transform="rotate(-90)"
    style.stroke-dashoffset="{100 - min(100, 100 * force / parts.specified_force)}px"
  />
}

view Change(at: ring.Point, by: Int, is_enlarged: Bool) {
  if by.abs() >= 100 {
    <text class="change" class.loss={by < 0} class.enlarged={is_enlarged} x={at.x} y={at.y}>
      "{if by < 0 { "−" } else { "+" }}{kilonewtons(by.abs())}"
    </text>
  }
}

pub view Legend(is_small: Bool = false) {
  <ul class="legend">
    <li>
      if is_small { "Dials show bolt numbers, and other figures are kN" } else { "Dials show kN" }
    </li>
    <li class="holds">"gasket seals"</li>
    <li class="open">"too light"</li>
    <li class="scarred">"damaged"</li>
    <li class="dirty">"dirty thread"</li>
  </ul>
}
