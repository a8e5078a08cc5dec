// The rim of the cover seen from the side, unrolled into a strip, with the gasket under it.
import ./joint { Joint }
import ./seal

const width = 720.0
const housing_top = 72.0
const cover_thickness = 20.0
const new_gasket_thickness = 34.0

// Heights above the housing, at one of the gasket's spots.
data Layers { x: F64, gasket: F64, cover: F64 }

pub view EdgeView(joint: Joint) {
  live layers = profile(joint)

  <figure>
    <svg viewBox="0 0 {width} 100" role="img" aria-label="The gasket from the side">
      <rect class="housing" y={housing_top} width={width} height="28"/>
      <path class="gasket" d={band(@layers, _ => 0.0, it => it.gasket)}/>
      <path class="cover" d={band(@layers, it => it.cover, it => it.cover + cover_thickness)}/>
      for position in 0..joint.bolts.size {
        spot = @layers[2 * position + 1]
        <g
          class="screw"
          style.translate="{spot.x}px {housing_top - spot.cover - cover_thickness}px"
        >
          <rect class="shank" x="-4" width="8" height="72"/>
          <rect x="-13" y="-11" width="26" height="11" rx="2"/>
        </g>
        <text x={spot.x + 16.0} y="87">"{position + 1}"</text>
      }
    </svg>
    <figcaption>"The rim, unrolled. The blue gasket is drawn extra thick."</figcaption>
  </figure>
}

// The strip is cut just before bolt 1, so the last spot is at both of its ends.
fn profile(joint: Joint) -> List<Layers> {
  forces = seal.spot_forces(joint)
  List.filled_by(forces.size + 1, i => {
    spot = (i - 1).floor_mod(forces.size)
    loss = seal.loss_at(joint, spot)
    cover = thickness_under(forces[spot] + loss)
    Layers {
      x: width * F64(i) / F64(forces.size),
      gasket: thickness_under(forces[spot] + 2 * loss),
      cover,
    }
  })
}

// A gasket stiffens as it's squeezed. It's at 40% of its thickness under 15 kN.
fn thickness_under(force: Int) -> F64 { new_gasket_thickness / (1.0 + F64(force) / 10_000.0) }

fn band(layers: [Layers], bottom: fn(Layers) -> F64, top: fn(Layers) -> F64) -> Text {
  lower = layers.map(it => "{it.x.to_fixed(0)} {(housing_top - bottom(it)).to_fixed(1)}")
  upper = layers.map(it => "{it.x.to_fixed(0)} {(housing_top - top(it)).to_fixed(1)}")
  "M {(upper + lower.reversed()).join(" L ")} Z"
}
