import ./helpers { any_instruction, written }

fn typed(bolts: Str, torque: Str = "24") -> DraftPass {
  DraftPass { torque, choice: :typed, bolts }
}

fn on_a_pump(pass: DraftPass) -> Instruction? {
  Draft { cover: :pump, is_brushed: false, passes: [pass] }.instruction()
}

fn said_of_order(bolts: Str) -> Text { typed(bolts).mistakes(:pump).join(" ") }

test said_of_order {
  "1, 3, 5 2,4,6"                    => ""
  "1 3 5 2 4 4 7"                    => "Bolt 6 is missing. Bolt 4 is repeated. Bolt 7 isn't on this cover."
  ""                                 => "Bolts 1, 2, 3, 4, 5 and 6 are missing."
  "1 2 3 4 5 6 1 02"                 => "Bolts 1 and 2 are repeated."
  "0 1 2 3 4 5 6 13 13"              => "Bolts 0 and 13 aren't on this cover."
  "1 2 3 4 5 6 99999999999999999999" => "Bolt 99999999999999999999 isn't on this cover."
  "1 2 3 then 4 5 6"                 => "“then” isn't a bolt number."
  "1 2 3 4 -5 6.0"                   => "Bolts 5 and 6 are missing. “-5” and “6.0” aren't bolt numbers."
}

test "bolts may be parted by any spaces and commas" {
  bolts = each("1, 3, 5 2,4,6", " 1,,3\t5 ,2  4 6, ", "1\u{a0}3\u{a0}5 2 4 6")
  expect on_a_pump(typed(bolts)) == written(:pump, :typed([0, 2, 4, 1, 3, 5]), [24])
}

test "a typed order is ignored while another is chosen" {
  expect on_a_pump(DraftPass { ..typed("oops"), choice: :circle }) == written(:pump, :circle, [24])
}

test "just the whole torques from 4 to 40 are audited" {
  torque = each(-1..=50)
  found = on_a_pump(DraftPass { torque: " {torque}", choice: :circle })
  expect found == if 4 <= torque <= 40 { some(written(:pump, :circle, [torque])) } else { none }
}

test "a mistake in the torque is named" {
  (torque, opening) = each(
    ("3", "A torque of 3 is out of range."),
    ("41", "A torque of 41 is out of range."),
    (" ", "The torque is missing."),
    ("8.5", "“8.5” can't be the torque."),
    ("tight", "“tight” can't be the torque."),
  )
  pass = typed("1 2 3 4 5 6", torque: torque)
  expect pass.mistakes(:pump) == ["{opening} It has to be a whole number from 4 to 40 N·m."]
  expect on_a_pump(pass) is none
}

test "any instruction comes back from its draft" (cover: Cover, seed: Int) {
  given = any_instruction(cover, seed)
  expect Draft(given).instruction() == given
}

type Slip = Int where 0 <= it <= 8

test "an order is audited just if it names every bolt once, and otherwise a mistake is named" (
  dropped: Slip,
  added: Slip?,
) {
  var numbers = [6, 1, 5, 2, 4, 3].filter(number => number != dropped)
  if added is some(number) { numbers.push(number) }
  pass = typed(numbers.map(number => "{number}").join(" "))
  if numbers.sorted() == [1, 2, 3, 4, 5, 6] {
    expect on_a_pump(pass) == written(:pump, :typed(numbers.map(number => number - 1)), [24])
  } else {
    expect on_a_pump(pass) is none and not pass.mistakes(:pump).is_empty()
  }
}

test "whatever is typed, there's either an instruction or a mistake to show" (pass: DraftPass) {
  expect (on_a_pump(pass) is none) != pass.mistakes(:pump).is_empty()
}
