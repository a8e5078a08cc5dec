// Short ways to set up a job. Bolts are numbered from 1 here, as they are on the page.
import random
import ./by_hand { crisscross_order, gradually }
import ./assembly { Assembly }
import ./instruction { Instruction, Order, Pass }
import ./joint { Joint, Step }
import ./parts { Cover, Part, Position, Thread, Torque }

pub fn clean_part(cover: Cover) -> Part {
  Part { cover, threads: List.filled(cover.bolt_count, Thread.clean) }
}

pub fn part_with(cover: Cover, number: Int, thread: Thread) -> Part {
  Part {
    cover,
    threads: List.filled_by(cover.bolt_count, i => if i + 1 == number { thread } else { :clean }),
  }
}

pub fn pull(number: Int, torque: Torque) -> Step { Step { bolt: number - 1, act: :pull(torque) } }
pub fn inspect(number: Int) -> Step { Step { bolt: number - 1, act: :inspect } }
pub fn brush(number: Int) -> Step { Step { bolt: number - 1, act: :brush } }

// One pass through the bolts at each of the torques.
pub fn passes(numbers: [Int], torques: [Int]) -> List<Step> {
  torques.flat_map(torque => numbers.map(number => pull(number, torque)))
}

pub fn gradual_pulls(cover: Cover) -> List<Step> { passes(crisscross_order(cover), gradually) }

pub fn joint_after(part: Part, steps: [Step]) -> Joint {
  var joint = Joint(part)
  for step in steps { joint = joint.after(step) }
  joint
}

pub fn assembled(part: Part, steps: [Step]) -> Assembly {
  assembly.from_record(part, steps) else panic("a step names a bolt that the cover lacks")
}

// The page's own gradual crisscross on this part, as the debrief shows it.
pub fn model_job(part: Part) -> Assembly { instruction.by_the_book(part.cover).carry_out(part) }

// Makes a job out of generated values, by wrapping each step round to a bolt that's there.
pub fn any_job(cover: Cover, threads: [Thread], steps: [Step]) -> Assembly {
  part = Part { cover, threads: List.filled_by(cover.bolt_count, i => threads.get(i) else :clean) }
  assembled(part, steps.map(step => Step { ..step, bolt: step.bolt % cover.bolt_count }))
}

// An instruction with the same order in every pass.
pub fn written(
  cover: Cover,
  order: Order,
  torques: [Int],
  is_brushed: Bool = false,
) -> Instruction {
  Instruction { cover, is_brushed, passes: torques.map(torque => Pass { torque, order }) }
}

// Makes an instruction out of a seed. Most rise to about the work order's torque and stay there,
// since hardly any other comes near sealing.
pub fn any_instruction(cover: Cover, seed: Int) -> Instruction {
  var rng = random.new(seed)
  var torque = 4 + rng.below(9)
  top = if rng.below(8) == 0 { 40 } else { 22 + rng.below(7) }
  usual = any_order(cover, edit rng)
  var all = List<Pass>()
  for _ in 0..=rng.below(10) {
    all.push(Pass {
      torque,
      order: if rng.below(4) == 0 { any_order(cover, edit rng) } else { usual },
    })

    torque = min(top, torque + 3 + rng.below(10))
  }

  Instruction { cover, is_brushed: rng.below(3) == 0, passes: all }
}

fn any_order(cover: Cover, edit rng: random.Rng) -> Order {
  var bolts = List<Position>.filled_by(cover.bolt_count, i => i)
  rng.shuffle(edit bolts)
  match rng.below(3) {
    0 => :circle
    1 => :crisscross
    else => :typed(bolts)
  }
}
