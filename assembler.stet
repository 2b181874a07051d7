// Turns assembly text into a byte program. README.md describes the language.

pub module

import ./pad { Button }
import ./processor { Op, instruction_size, memory_size, register_count }
import ./tile_unit

pub type Mistake =
  | unknown_instruction(Text)
  | unknown_name(Text)
  | bad_name(Text)
  | defined_twice(Text)
  | bad_operands
  | out_of_range
  | outside_memory
  | overlap

pub data AssemblyError { line: Int, mistake: Mistake }

AssemblyError is Shown {
  fn text(self) -> Text {
    "line {@line}: " + match @mistake {
      :unknown_instruction(word) => "there's no instruction called '{word}'"
      :unknown_name(name) => "'{name}' isn't a number, or a name that's known here"
      :bad_name(name) => "'{name}' can't be a name"
      :defined_twice(name) => "'{name}' is already defined"
      :bad_operands => "these operands don't suit the instruction"
      :out_of_range => "a number is out of range"
      :outside_memory => "this doesn't fit in a seat's {memory_size} bytes"
      :overlap => "this overwrites an earlier line's bytes"
    }
  }
}

const built_in_names: List<(Text, Int)> = [
  ("map", tile_unit.map_address),
  ("sprites", tile_unit.sprites_address),
  ("scroll_x", tile_unit.scroll_x_address),
  ("scroll_y", tile_unit.scroll_y_address),
  ("tiles", tile_unit.tiles_address),
  ("flip_x", tile_unit.flip_x),
  ("flip_y", tile_unit.flip_y),
]

type Names = Map<Text, Int>

// A line that becomes bytes.
type Statement { line: Int, address: Int, word: Str, operands: List<Str> }

// The first pass gives each statement and label its address, so that the second can jump forward.
pub fn assemble(source: Str) -> List<u8> fails AssemblyError {
  var names = Names.of_pairs(built_in_names), statements = List<Statement>(), address = 0
  for button in Button.all { names["button_{button.name}"] = button.bit }

  // `lines` doesn't end a line at a lone CR.
  lf_source = source.replace("\r\n", "\n").replace("\r", "\n")
  for index, line in lf_source.lines() {
    code = line.cut(';').0.trim()
    place(code, index + 1, edit address, edit names, edit statements) catch mistake {
      fail AssemblyError { line: index + 1, mistake }
    }
  }

  var program = List<u8>(), is_written = [false; memory_size]
  for statement in statements {
    line = statement.line
    bytes = bytes_of(statement, names) catch mistake { fail AssemblyError { line, mistake } }
    start = statement.address
    end = start + bytes.size
    if is_written[start..end].has(true) { fail AssemblyError { line, mistake: :overlap } }
    is_written[start..end].fill(true)
    program.grow_to(end, 0)
    program[start..end].copy_from(bytes)
  }

  program
}

fn place(
  code: Str,
  line: Int,
  edit address: Int,
  edit names: Names,
  edit statements: List<Statement>,
) fails Mistake {
  from code

  if code.cut('=') is (name, some(expression)) {
    value = constant(expression, names)
    names[new_name(name.trim(), names)] = value
    return
  }

  var label: Str? = none, rest = code
  if code.cut(':') is (name, some(after)) {
    label = new_name(name.trim(), names)
    rest = after.trim()
  }

  word = rest.words().first() else ""
  after_word = rest.trim_prefix(word).trim()
  operands = if after_word.is_empty() { [] } else { after_word.split(',').map(part => part.trim()) }
  if word == ".org" {
    [target] = operands else fail :bad_operands
    address = within(constant(target, names), 0, memory_size)
  }

  // A label names the address after its line's move, so the move can't use it.
  if label is some(name) { names[name] = address }
  if word.is_empty() or word == ".org" { return }

  size = match (word, operands) {
    (".byte" | ".word" | ".pixels", []) => fail :bad_operands
    (".byte", _) => operands.size
    (".word", _) => 2 * operands.size
    (".pixels", _) => 4 * operands.size
    (".fill", [count, _]) => within(constant(count, names), 0, memory_size)
    else => instruction_size
  }

  if address + size > memory_size { fail :outside_memory }
  statements.push(Statement { line, address, word, operands })
  address += size
}

// Returns the name, if it's free to be defined.
fn new_name(name: Str, names: Names) -> Str fails Mistake {
  from name

  is_word = name.bytes.all(byte => byte.is_letter() or byte.is_digit() or byte == '_')
  if name.is_empty() or name[0].is_digit() or not is_word or register_named(name) is not none {
    fail :bad_name(name)
  }

  if names.has(name) { fail :defined_twice(name) }
  name
}

fn bytes_of(statement: Statement, names: Names) -> List<u8> fails Mistake {
  operands = statement.operands
  match (statement.word, operands) {
    (".byte", _) => operands.map(text => as_byte(constant(text, names)))
    (".word", _) => operands.flat_map(text => copy as_word(constant(text, names)).le_bytes()[..])
    (".pixels", _) => operands.flat_map(text => copy tile_line(text).le_bytes()[..])
    (".fill", [count, value]) =>
      List.filled(constant(count, names), as_byte(constant(value, names)))
    (".fill", _) => fail :bad_operands
    (word, _) => {
      op = Op.all.first_where(op => op.mnemonic == word) else fail :unknown_instruction(word)
      copy instruction(op, operands, names)[..]
    }
  }
}

fn instruction(op: Op, operands: [Str], names: Names) -> [u8; instruction_size] fails Mistake {
  (a, (b, number)) = match (op.form, operands) {
    (:bare, []) => (u8(0), (u8(0), 0))
    (:register, [first]) => (register(first), (u8(0), 0))
    (:operand, [only]) => (u8(0), operand(only, names))
    (:register_and_operand, [first, second]) => (register(first), operand(second, names))
    (:comparison, [first, second, target]) => {
      (register(first), (register(second), constant(target, names)))
    }
    else => fail :bad_operands
  }

  processor.encode(op, a, b, as_word(number))
}

fn register_named(text: Str) -> u8? {
  number = try (try text.strip_prefix("r")).parse_digits(10)
  if number < register_count { u8(number) } else { none }
}

fn register(text: Str) -> u8 fails Mistake { register_named(text) else fail :bad_operands }

// Reads a constant, a register, or a register and then a sign and a constant.
fn operand(text: Str, names: Names) -> (u8, Int) fails Mistake {
  end = text.find_in(signs) else text.size
  base = register_named(text[..end].trim()) else return (0, constant(text, names))
  (base, if end == text.size { 0 } else { constant(text[end..], names) })
}

const signs = ascii_set("+-")

// Reads a sum of products, such as "tiles + 3 * 32 - 1".
fn constant(text: Str, names: Names) -> Int fails Mistake {
  var total = 0
  for index, added in text.split('+').list() {
    for position, term in added.split('-').list() {
      is_before_first_sign = index == 0 and position == 0 and not text.is_blank()
      if is_before_first_sign and term.is_blank() { continue }
      var product = if position == 0 { 1 } else { -1 }
      for factor in term.split('*') {
        product = product.checked_mul(number_or_name(factor.trim(), names)) else fail :out_of_range
      }

      total = total.checked_add(product) else fail :out_of_range
    }
  }

  total
}

fn number_or_name(text: Str, names: Names) -> Int fails Mistake {
  if text.is_empty() or register_named(text) is not none { fail :bad_operands }
  if names.get(text) is some(value) { return value }
  number = if text.strip_prefix("0x") is some(hex) {
    hex.parse_digits(16)
  } else {
    text.parse_digits(10)
  }

  number else fail :unknown_name(text)
}

// Reads eight hexadecimal colors from left to right. A dot is color 0.
fn tile_line(text: Str) -> u32 fails Mistake {
  if text.size != 8 { fail :bad_operands }
  var pixels = u32(0)
  for digit in reverse text.bytes {
    color = if digit == '.' { 0 } else { digit.to_digit(16) else fail :bad_operands }
    pixels = (pixels << 4) | u32(color)
  }

  pixels
}

// A negative number is stored in two's complement.
fn as_byte(number: Int) -> u8 fails Mistake { u8.wrap(within(number, -0x80, 0xff)) }
fn as_word(number: Int) -> u16 fails Mistake { u16.wrap(within(number, -0x8000, 0xffff)) }

fn within(number: Int, low: Int, high: Int) -> Int fails Mistake {
  if low <= number <= high { number } else { fail :out_of_range }
}
