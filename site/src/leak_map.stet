// A cover, tagged all round with how many deliveries leak at each spot.
import ./casting { Casting }
import ./joint { Joint }
import ./parts { Cover, Part }
import ./ring
import ./seal
import ./units { listed }

pub view LeakMap(part: Part, counts: List<Int>) {
  <figure class="leak-map">
    <svg viewBox={ring.view_box} role="img" aria-label={describe(part.cover, counts)}>
      <Casting joint={Joint(part)}/>
      for spot, count in counts key spot {
        at = ring.point_at(ring.spot_angle(part.cover, spot), 268.0)
        <g class="leak-tag" class.leaks={count > 0} transform="translate({at.pair()})">
          <rect x="-28" y="-16" width="56" height="32" rx="16"/>
          <text>"{count}"</text>
        </g>
      }
    </svg>
    <figcaption>"How many deliveries leak under each bolt, and between each two"</figcaption>
  </figure>
}

// What the picture says, for someone who can't see it.
fn describe(cover: Cover, counts: [Int]) -> Text {
  var places = List<Text>()
  for spot, count in counts {
    if count > 0 { places.push("{count} {seal.name_spot(cover, spot)}") }
  }

  if places.is_empty() {
    "No delivery leaks anywhere"
  } else {
    "Deliveries that leak: {listed(places)}"
  }
}
