// The cover seen from above, on its housing. These views draw inside an <svg> of ring.view_box.
import ./joint { Bolt, Joint }
import ./parts { Cover }
import ./ring

pub view Casting(joint: Joint) {
  <Metals/>
  <g class="housing"><Outline cover={joint.cover} margin={20.0}/></g>
  <g class="gasket-edge"><Outline cover={joint.cover} margin={6.0}/></g>
  <g class="flange-edge"><Outline cover={joint.cover} margin={1.5}/></g>
  <g fill="url(#flange)"><Outline cover={joint.cover} margin={0.0}/></g>
  <Dome cover={joint.cover}/>
  for position, bolt in joint.bolts key position {
    <g transform="translate({ring.bolt_point(joint.cover, position).pair()})">
      <BoltHead bolt={bolt}/>
    </g>
  }
}

view Metals() {
  <defs>
    <linearGradient
      id="flange"
      gradientUnits="userSpaceOnUse"
      x1="-220"
      y1="-240"
      x2="220"
      y2="240"
    >
      <stop offset="0" stop-color="#dfe5ea"/>
      <stop offset="0.5" stop-color="#aab4be"/>
      <stop offset="1" stop-color="#7d8894"/>
    </linearGradient>
    <radialGradient id="dome" cx="0.36" cy="0.3" r="0.8">
      <stop offset="0" stop-color="#eef2f5"/>
      <stop offset="0.6" stop-color="#aeb8c2"/>
      <stop offset="1" stop-color="#76818d"/>
    </radialGradient>
    <linearGradient id="steel" x1="0" y1="0" x2="1" y2="1">
      <stop offset="0" stop-color="#5d6874"/>
      <stop offset="1" stop-color="#232a32"/>
    </linearGradient>
  </defs>
}

// A disc with a lug for each bolt.
view Outline(cover: Cover, margin: F64) {
  <circle r={218.0 + margin}/>
  for position in 0..cover.bolt_count {
    lug = ring.bolt_point(cover, position)
    <circle cx={lug.x} cy={lug.y} r={42.0 + margin}/>
  }
}

view Dome(cover: Cover) {
  <circle class="dome-shadow" cx="4" cy="7" r="163"/>
  <circle class="dome" r="160" fill="url(#dome)"/>
  for position in 0..cover.bolt_count {
    between = ring.bolt_angle(cover, position) + 180.0 / F64(cover.bolt_count)
    stamp = ring.bolt_point(cover, position, radius: 134.0)
    <path class="rib" d="M -6 -58 L -3 -156 H 3 L 6 -58 Z" transform="rotate({between})"/>
    <text class="stamp" x={stamp.x} y={stamp.y}>"{position + 1}"</text>
  }
  <circle class="dome" r="62" fill="url(#dome)"/>
}

// The stripe of paint shows how far the head has turned.
view BoltHead(bolt: Bolt) {
  <circle class="washer" r="30"/>
  <g class="head" style.rotate="{bolt.degrees_turned()}deg">
    <path d={ring.hexagon(25.0)} fill="url(#steel)"/>
    <circle r="18"/>
    <line y2="-23"/>
  </g>
}

// A spirit level on the boss. Its bubble runs to the high side of a cover that's tipped.
pub view Level(joint: Joint) {
  live bubble = bubble_point(joint)

  <circle class="vial" r="46"/>
  <circle class="bubble" r="11" cx={@bubble.x.to_int_clamped()} cy={@bubble.y.to_int_clamped()}/>
  <path class="sight" d="M -46 0 h 22 M 46 0 h -22 M 0 -46 v 22 M 0 46 v -22"/>
  <circle class="sight" r="24"/>
}

fn bubble_point(joint: Joint) -> ring.Point {
  var x = 0.0, y = 0.0
  for position, bolt in joint.bolts {
    moment = ring.bolt_point(joint.cover, position, radius: F64(bolt.force))
    x += moment.x
    y += moment.y
  }

  // The bubble slows as it nears the wall of the vial.
  scale = -34.0 / (x.hypot(y) + 10_000.0)
  ring.Point { x: x * scale, y: y * scale }
}
