// README.md's audit, worked the slow way. It calls none of the page's code, so keep it apart.
import ./by_hand
import ./instruction { Instruction, Order, Pass }
import ./joint { Step }
import ./parts { Cover, Part, Thread }

pub data Report {
  is_approved: Bool,
  clean_spots: List<Int>,
  leak_count: Int,
  leaks_by_spot: List<Int>,
  worst_threads: List<Thread>,
  worst_spots: List<Int>,
}

pub fn report(instruction: Instruction) -> Report {
  cover = instruction.cover
  clean_spots = spots_after(instruction, List.filled(cover.bolt_count, Thread.clean))
  results = dealt(cover).map(threads => (threads, spots_after(instruction, threads)))
  leak_count = results.count(((_, spots)) => spots.any(force => force < 12_000))
  (worst_threads, worst_spots) =
    results.sorted_by(((threads, spots)) => { (spots.sorted()[0], threads.map(rank)) })[0]

  Report {
    is_approved: leak_count == 0 and clean_spots.all(force => force >= 12_000),
    clean_spots,
    leak_count,
    leaks_by_spot: List.filled_by(clean_spots.size, spot => {
      results.count(((_, spots)) => spots[spot] < 12_000)
    }),
    worst_threads,
    worst_spots,
  }
}

// The most that's lost under any bolt, on the clean part or any delivery.
pub fn greatest_loss(instruction: Instruction) -> Int {
  clean = List.filled(instruction.cover.bolt_count, Thread.clean)
  var greatest = 0
  for threads in dealt(instruction.cover) + [clean] {
    for loss in sheet_after(instruction, threads).losses { greatest = max(greatest, loss) }
  }

  greatest
}

// Audits every mix in full, and keeps the best that's approved, if there is one.
pub fn best_mix(given: Instruction) -> Instruction? {
  var approved = List<((Int, Int, Bool), Instruction)>()
  for brushes in [false, true] {
    for crosses in [false, true] {
      var passes = given.passes.map(pass => {
        Pass { torque: pass.torque, order: if crosses { :crisscross } else { pass.order } }
      })

      while passes.size <= 10 {
        changed = Instruction { ..given, is_brushed: given.is_brushed or brushes, passes }
        kinds = Int(brushes) + Int(crosses) + Int(passes.size > given.passes.size)
        pulls = passes.size * given.cover.bolt_count
        if report(changed).is_approved { approved.push(((kinds, pulls, brushes), changed)) }
        passes.push(passes[passes.size - 1])
      }
    }
  }

  approved.min_by(it => it.0).map(it => it.1)
}

table rank(thread: Thread) -> Int {
  :rusty  => 0
  :gritty => 1
  :clean  => 2
}

// Puts each dirty thread on each clean bolt in turn.
fn dealt(cover: Cover) -> List<List<Thread>> {
  var rows = Set.of([List.filled(cover.bolt_count, Thread.clean)])
  for dirt in [Thread.gritty, Thread.rusty, Thread.gritty][..cover.bolt_count / 4] {
    var dirtier = Set<List<Thread>>()
    for row in rows {
      for bolt, thread in row {
        if thread == :clean {
          _ = dirtier.add(List.filled_by(row.size, i => if i == bolt { dirt } else { row[i] }))
        }
      }
    }

    rows = dirtier
  }

  var all = List<List<Thread>>()
  for row in rows { all.push(row) }
  all
}

fn spots_after(instruction: Instruction, threads: [Thread]) -> List<Int> {
  sheet_after(instruction, threads).spots()
}

fn sheet_after(instruction: Instruction, threads: [Thread]) -> by_hand.Sheet {
  var steps = List<Step>()
  for bolt, thread in threads {
    if instruction.is_brushed and thread != :clean { steps.push(Step { bolt, act: :brush }) }
  }

  for pass in instruction.passes {
    for number in numbers(pass.order, instruction.cover) {
      steps.push(Step { bolt: number - 1, act: :pull(pass.torque) })
    }
  }

  by_hand.work_out(Part { cover: instruction.cover, threads }, steps)
}

fn numbers(order: Order, cover: Cover) -> List<Int> {
  match order {
    :typed(bolts) => bolts.map(bolt => bolt + 1)
    :circle => List.filled_by(cover.bolt_count, i => i + 1)
    :crisscross => by_hand.crisscross_order(cover)
  }
}
