// An instruction as it's being typed, and the mistakes that keep it from being audited.
import unicode
import ./instruction { Instruction, Order, Pass }
import ./parts { Cover, Position, Torque, highest_torque, lowest_torque }
import ./units { listed }

pub table OrderChoice | label: Str {
  circle              | "Circle"
  crisscross          | "Crisscross"
  typed               | "Typed"
}

// `bolts` is kept while another order is chosen, and ignored.
pub data DraftPass { torque: Text, choice: OrderChoice, bolts: Text = "" }

pub data Draft { cover: Cover, is_brushed: Bool, passes: List<DraftPass> }

pub fn Draft.new(given: Instruction) -> Draft {
  Draft { cover: given.cover, is_brushed: given.is_brushed, passes: given.passes.map(drafted) }
}

fn drafted(pass: Pass) -> DraftPass {
  torque = "{pass.torque}"
  match pass.order {
    :circle => DraftPass { torque, choice: :circle }
    :crisscross => DraftPass { torque, choice: :crisscross }
    :typed(bolts) => DraftPass {
      torque,
      choice: :typed,
      bolts: bolts.map(bolt => "{bolt + 1}").join(", "),
    }
  }
}

// It's none while any pass has a mistake.
pub fn Draft.instruction(self) -> Instruction? {
  if @passes.any(pass => not pass.mistakes(@cover).is_empty()) { return none }
  var passes = List<Pass>()
  for pass in @passes {
    passes.push(Pass { torque: try pass.setting(), order: pass.order(@cover) })
  }

  Instruction { cover: @cover, is_brushed: @is_brushed, passes }
}

fn DraftPass.setting(self) -> Torque? { Torque.of(try unicode.trim(@torque).to_int()) }

pub fn DraftPass.order(self, cover: Cover) -> Order {
  match @choice {
    :circle => :circle
    :crisscross => :crisscross
    :typed => :typed(@entries().filter_map(entry => position_of(entry, cover)))
  }
}

// A list that's pasted from a document may have spaces that aren't ASCII's.
fn DraftPass.entries(self) -> List<Text> {
  unicode.words(@bolts.replace(",", " ")).list().map(word => Text(word))
}

fn position_of(entry: Str, cover: Cover) -> Position? {
  number = try entry.parse_digits(10)
  if 1 <= number <= cover.bolt_count { number - 1 } else { none }
}

pub fn DraftPass.mistakes(self, cover: Cover) -> List<Text> {
  @torque_mistakes() + @order_mistakes(cover)
}

pub fn DraftPass.torque_mistakes(self) -> List<Text> {
  if @setting() is not none { return [] }
  typed = unicode.trim(@torque)
  rule = "It has to be a whole number from {lowest_torque} to {highest_torque} N·m."
  if typed.is_empty() { return ["The torque is missing. {rule}"] }
  if is_number(typed) { return ["A torque of {typed} is out of range. {rule}"] }
  ["“{typed}” can't be the torque. {rule}"]
}

pub fn DraftPass.order_mistakes(self, cover: Cover) -> List<Text> {
  if @choice != :typed { return [] }
  named = @order(cover).bolts(cover)
  var missing = List<Text>(), repeated = List<Text>()
  for position in 0..cover.bolt_count {
    count = named.count(bolt => bolt == position)
    if count == 0 { missing.push("{position + 1}") }
    if count > 1 { repeated.push("{position + 1}") }
  }

  var seen = Set<Text>(), absent = List<Text>(), words = List<Text>()
  for entry in @entries() {
    if position_of(entry, cover) is not none or not seen.add(entry) { continue }
    if is_number(entry) { absent.push(entry) } else { words.push("“{entry}”") }
  }

  var found = List<Text>()
  if not missing.is_empty() { found.push("{subject(missing, "is", "are")} missing.") }
  if not repeated.is_empty() { found.push("{subject(repeated, "is", "are")} repeated.") }
  if not absent.is_empty() {
    found.push("{subject(absent, "isn't", "aren't")} on this cover.")
  }

  if words.size == 1 { found.push("{words[0]} isn't a bolt number.") }
  if words.size > 1 { found.push("{listed(words)} aren't bolt numbers.") }
  found
}

fn subject(numbers: [Text], singular: Str, plural: Str) -> Text {
  if numbers.size == 1 {
    "Bolt {numbers[0]} {singular}"
  } else {
    "Bolts {listed(numbers)} {plural}"
  }
}

fn is_number(text: Str) -> Bool { text.bytes.all(c => c.is_digit()) }
