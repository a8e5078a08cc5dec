// A bolt seen from the side, through a magnifier.
import random
import ./parts { Thread }

const turns = 15
const pitch = 26.0
const thread_start = 170.0

data Speck { x: F64, y: F64, size: F64 }

// Dirt that's been brushed off is still drawn, so that it can be seen to fall away.
pub view ThreadPicture(dirt: Thread, is_brushed: Bool, seed: Int) {
  <svg viewBox="0 -110 600 220" aria-hidden="true">
    <defs>
      <linearGradient id="round-steel" x2="0" y2="1">
        <stop offset="0" stop-color="#59636e"/>
        <stop offset="0.28" stop-color="#f4f7fa"/>
        <stop offset="0.6" stop-color="#939ea9"/>
        <stop offset="1" stop-color="#39424c"/>
      </linearGradient>
    </defs>
    <g class="steel" fill="url(#round-steel)">
      <rect x="100" y="-44" width="462" height="88" rx="4"/>
      <rect x="30" y="-78" width="62" height="156" rx="8"/>
      <rect x="30" y="-39" width="62" height="78" rx="8"/>
      <rect x="92" y="-96" width="16" height="192" rx="5"/>
      for turn in 0..turns {
        <path
          d="M 0 -44 L 10 -60 L 20 -44 L 33 44 L 23 60 L 13 44 Z M 10 -60 L 23 60"
          transform="translate({thread_start - 6.0 + pitch * F64(turn)})"
        />
      }
    </g>
    if dirt != :clean {
      <g class="dirt {dirt.name}" class.brushed={is_brushed}>
        for i, speck in specks(dirt, seed) key i {
          <circle cx={speck.x} cy={speck.y} r={speck.size}/>
        }
      </g>
    }
  </svg>
}

// Grit lies in the slanting grooves, and rust spreads over the flanks too.
fn specks(dirt: Thread, seed: Int) -> List<Speck> {
  var rng = random.new(seed), found = List<Speck>()
  (spread, largest) = if dirt == :rusty { (24.0, 9.0) } else { (7.0, 3.5) }
  for _ in 0..220 {
    y = 96.0 * rng.float() - 48.0
    groove = thread_start + pitch * F64(2 + rng.below(turns - 4)) + y * 0.15 - 2.0
    found.push(Speck {
      x: groove + spread * (rng.float() - 0.5),
      y,
      size: 1.0 + largest * rng.float(),
    })
  }

  found
}
