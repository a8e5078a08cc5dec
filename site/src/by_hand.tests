// README.md's model, worked the slow way, with the tests' own bolt orders and rounding. It calls
// none of the page's code, so keep it apart.
import ./joint { Step }
import ./parts { Cover, Part, Thread }

// The gradual crisscross's torques, and its order on each cover. Bolts are numbered from 1.
pub const gradually: List<Int> = [8, 16, 24, 24, 24]
pub const pump_order: List<Int> = [1, 4, 2, 5, 3, 6]
pub const gearbox_order: List<Int> = [1, 5, 3, 7, 2, 6, 4, 8]
pub const axle_order: List<Int> = [1, 7, 4, 10, 2, 8, 5, 11, 3, 9, 6, 12]

pub fn crisscross_order(cover: Cover) -> List<Int> {
  match cover {
    :pump => pump_order
    :gearbox => gearbox_order
    :axle => axle_order
  }
}

// A force in kN, rounded down to a tenth.
pub fn rounded_kn(force: Int) -> Text { "{force / 1000}.{force % 1000 / 100}" }

pub data Sheet { threads: List<Thread>, forces: List<Int>, losses: List<Int> }

pub fn work_out(part: Part, steps: [Step]) -> Sheet {
  zeros = List.filled(part.threads.size, 0)
  var sheet = Sheet { threads: part.threads, forces: zeros, losses: zeros }
  for step in steps { sheet.perform(step) }
  sheet
}

pub fn Sheet.perform(edit self, step: Step) {
  if step.act is :pull(torque) { @pull(step.bolt, torque) } else { @forces[step.bolt] = 0 }
  if step.act == :brush { @threads[step.bolt] = :clean }
}

pub fn Sheet.fit_new_gasket(edit self) {
  @forces.fill(0)
  @losses.fill(0)
}

fn Sheet.pull(edit self, bolt: Int, torque: Int) {
  count = @forces.size
  before = copy @forces
  rate = match @threads[bolt] {
    :clean => 625
    :gritty => 400
    :rusty => 325
  }

  gain = max(0, torque * rate - @forces[bolt])
  @forces[bolt] += gain
  (near, far) = match count {
    6 => (20, 4)
    8 => (22, 6)
    else => (24, 7)
  }

  for (places, percent) in [(-2, far), (-1, near), (1, near), (2, far)] {
    other = (bolt + places).floor_mod(count)
    @forces[other] = max(0, @forces[other] - gain * percent / 100)
  }

  limit = 6500 + 2 * @forces.sum() / (3 * count)
  for i in 0..count {
    now = lean(@forces, i)
    pinch = if now > lean(before, i) and now > limit { 3 * (now - limit) / 4 } else { 0 }
    crush = 4 * (@forces[i] - 18_000)
    @losses[i] = min(25_000, max(@losses[i], max(pinch, crush)))
  }
}

fn lean(forces: [Int], toward: Int) -> Int {
  var thousandths = 0
  for i, force in forces {
    radians = 6.283185307179586 * F64(i - toward) / F64(forces.size)
    thousandths += force * (1000.0 * radians.cos()).round().to_int_clamped(-1000, 1000)
  }

  thousandths / 1000
}

pub fn Sheet.spots(self) -> List<Int> {
  count = @forces.size
  var spots = List<Int>()
  for i in 0..count {
    (before, after) = ((i + count - 1) % count, (i + 1) % count)
    spots.push((@forces[before] + 4 * @forces[i] + @forces[after]) / 6 - @losses[i])
    spots.push((@forces[i] + @forces[after]) * 95 / 200 - (@losses[i] + @losses[after]) / 2)
  }

  spots.map(force => max(0, force))
}

pub fn Sheet.seals(self) -> Bool { @spots().all(force => force >= 12_000) }

pub fn Sheet.weakest_place(self) -> Text {
  var places = List<Text>()
  for number in 1..=@forces.size {
    places.push("under bolt {number}")
    places.push("between bolts {number} and {number % @forces.size + 1}")
  }

  spots = @spots()
  var weakest = 0
  for spot, force in spots {
    if force < spots[weakest] { weakest = spot }
  }

  places[weakest]
}
