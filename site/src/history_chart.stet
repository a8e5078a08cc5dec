// The force in every bolt, step by step. Each pull is a rise, and each neighbor's pull is a fall.
import ./parts
import ./playback { Frame }

const left = 44.0
const ceiling = 8.0

// A unit is about a pixel in both, so that the labels keep their size.
pub table Shape | view_box: Str | right: F64 | floor: F64 {
  wide          | "0 0 600 106" | 590.0      | 98.0
  narrow        | "0 0 180 90"  | 176.0      | 82.0
}

// Both sides of the debrief share one of these, so that they can be compared by eye.
pub data Scale { steps: Int, force: Int, shape: Shape } where steps > 0 and force > 0

pub fn scale_for(yours: [Frame], model: [Frame], shape: Shape) -> Scale {
  promises = yours.flat_map(frame => frame.joint.bolts.map(bolt => bolt.ledger().promised))
  Scale {
    steps: max(yours.size, model.size) - 1,
    force: max(parts.specified_force, promises.max() else 0),
    shape,
  }
}

fn Scale.x(self, step: Int) -> F64 { left + (@shape.right - left) * F64(step) / F64(@steps) }

fn Scale.y(self, force: Int) -> F64 {
  @shape.floor - (@shape.floor - ceiling) * F64(force) / F64(@force)
}

// It's drawn as far as the frame at `index`.
pub view HistoryChart(frames: List<Frame>, index: Int, followed: Int, scale: Scale) {
  live joint = frames[index].joint

  <svg
    class.narrow={scale.shape == :narrow}
    viewBox={scale.shape.view_box}
    role="img"
    aria-label="The force in bolt {followed + 1}, step by step"
  >
    for force in [0, parts.specified_force] {
      <line class="rule" x1={left} x2={scale.shape.right} y1={scale.y(force)} y2={scale.y(force)}/>
      <text x="18" y={scale.y(force)}>"{force / 1000} kN"</text>
    }
    for position in 0..@joint.bolts.size if position != followed {
      <path class="other" d={line(frames[..=index], position, scale)}/>
    }
    <path class="followed" d={line(frames[..=index], followed, scale)}/>
    <circle cx={scale.x(index)} cy={scale.y(@joint.bolts[followed].force)} r="4"/>
  </svg>
}

fn line(frames: [Frame], position: Int, scale: Scale) -> Text {
  points = List.filled_by(frames.size, step => {
    force = frames[step].joint.bolts[position].force
    "{scale.x(step).to_fixed(1)} {scale.y(force).to_fixed(1)}"
  })

  "M {points.join(" L ")}"
}
