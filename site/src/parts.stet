// The hardware on the bench. Forces are whole newtons and torques are whole newton meters, so that
// a replay comes out the same on every device.

import random

pub const lowest_torque = 4
pub const highest_torque = 40
pub const specified_torque = 24
pub const specified_force = Thread.clean.force_at(specified_torque)
pub const most_bolts = 12

pub type Torque = Int where lowest_torque <= it <= highest_torque

// A bolt's place in the ring, clockwise from the top. The page numbers these from 1.
pub type Position = Int where 0 <= it < most_bolts

// When a bolt gains force, those one and two places away lose these percentages of the gain. The
// closer the bolts are, the more of the gasket they share.
pub table Cover | title: Str   | bolt_count: Int | next_percent: Int | second_percent: Int {
  pump          | "Water pump" | 6               | 20                | 4
  gearbox       | "Gearbox"    | 8               | 22                | 6
  axle          | "Rear axle"  | 12              | 24                | 7
}

// A clean M8 thread has a nut factor of 0.2, which makes 625 N from each newton meter.
pub table Thread | newtons_per_nm: Int {
  clean          | 625
  gritty         | 400
  rusty          | 325
}

// A cover as it comes to the bench, with the state of each bolt's thread.
pub data Part { cover: Cover, threads: List<Thread> } where threads.size == cover.bolt_count

// A part from the supplier, on which a quarter of the threads are dirty.
pub fn delivered(cover: Cover, seed: Int) -> Part {
  spec dirty = cover.bolt_count / 4
  claim result.cover == cover
  claim is_made_of(result.threads, dirty / 2, dirty - dirty / 2, cover.bolt_count - dirty)

  var threads = List.filled_by(cover.bolt_count, i => {
    if i >= cover.bolt_count / 4 { Thread.clean } else if i % 2 == 0 { :gritty } else { :rusty }
  })

  proof counts_before_the_shuffle(threads, dirty)
  var rng = random.new(seed)
  rng.shuffle(edit threads)
  Part { cover, threads }
}

pub spec fn is_made_of(row: [Thread], rusty: Int, gritty: Int, clean: Int) -> Bool {
  row.count_of(:rusty) == rusty
    and row.count_of(:gritty) == gritty
    and row.count_of(:clean) == clean
    and row.size == rusty + gritty + clean
}

proof fn counts_before_the_shuffle(row: [Thread], dirty: Int) {
  require 0 <= dirty <= row.size
  require every i, thread in row {
    thread == if i >= dirty { Thread.clean } else if i % 2 == 0 { :gritty } else { :rusty }
  }

  claim is_made_of(row, dirty / 2, dirty - dirty / 2, row.size - dirty)

  if row.size > 0 {
    counts_before_the_shuffle(row[..row.size - 1], min(dirty, row.size - 1))
  }
}

// The force in a bolt at the moment when the wrench clicks.
pub fn Thread.force_at(self, torque: Int) -> Int { torque * @newtons_per_nm }

pub fn Cover.next(self, position: Int) -> Int {
  if position == @bolt_count - 1 { 0 } else { position + 1 }
}

pub fn Cover.previous(self, position: Int) -> Int {
  if position == 0 { @bolt_count - 1 } else { position - 1 }
}

// How many places apart two bolts are, going the shorter way round.
pub fn Cover.distance(self, a: Int, b: Int) -> Int {
  apart = (a - b).abs()
  min(apart, @bolt_count - apart)
}

// What a bolt loses when another, this many places away, gains force.
pub fn Cover.relaxation(self, distance: Int, gain: Int) -> Int {
  match distance {
    1 => gain * @next_percent / 100
    2 => gain * @second_percent / 100
    else => 0
  }
}

test "every delivery has some dirty threads" (seed: Int) {
  expect Cover.all.map(cover => delivered(cover, seed).threads.count(it => it != :clean))
    == [1, 2, 3]
}
