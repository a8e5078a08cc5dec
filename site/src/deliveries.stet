// Every part that the bench can deal.
import ./parts { Cover, Part, Thread, is_made_of }

// They're in order of their threads from bolt 1 upward, with rusty before gritty before clean.
pub fn all(cover: Cover) -> List<Part> {
  // They're just the parts that have the bench's share of dirty threads.
  claim every part in result { part.cover == cover and has_its_share(part) }
  claim every part: Part {
    if part.cover == cover and has_its_share(part) { result.has(part) }
  }

  dirty = cover.bolt_count / 4
  found = placings(dirty / 2, dirty - dirty / 2, cover.bolt_count - dirty)
  found.map(threads => Part { cover, threads })
}

// Every row that has this many threads of each kind.
fn placings(rusty: Int, gritty: Int, clean: Int) -> List<List<Thread>> {
  claim every row in result { is_made_of(row, rusty, gritty, clean) }
  claim every row: List<Thread> {
    if is_made_of(row, rusty, gritty, clean) { result.has(row) }
  }

  if rusty < 0 or gritty < 0 or clean < 0 { return [] }
  if rusty + gritty + clean == 0 { return [[]] }
  each_after(:rusty, placings(rusty - 1, gritty, clean))
    + each_after(:gritty, placings(rusty, gritty - 1, clean))
    + each_after(:clean, placings(rusty, gritty, clean - 1))
}

fn each_after(first: Thread, rows: [List<Thread>]) -> List<List<Thread>> {
  claim every row: List<Thread> {
    result.has(row) == (row.size > 0 and row[0] == first and rows.has(row[1..]))
  }

  rows.map(row => List.filled(1, first) + row)
}

// This is README.md's table.
pub spec fn has_its_share(part: Part) -> Bool {
  match part.cover {
    :pump => is_made_of(part.threads, 0, 1, 5)
    :gearbox => is_made_of(part.threads, 1, 1, 6)
    :axle => is_made_of(part.threads, 1, 2, 9)
  }
}

pub proof fn the_bench_deals_nothing_else(cover: Cover, seed: Int) {
  claim if parts.delivered(cover, seed) returns part { part.cover == cover and has_its_share(part) }
}
