test assemble {
  ""                                    => []
  "show  ; a comment: x = 1"            => [23, 0, 0, 0]
  "buttons r15"                         => [22, 15, 0, 0]
  "set r1, 0x1234"                      => [1, 0x01, 0x34, 0x12]
  "add\tr1, r2"                         => [2, 0x21, 0, 0]
  "load r1, r2 - 1"                     => [12, 0x21, 0xff, 0xff]
  "store r3, r4 + map + 2 * 32"         => [13, 0x43, 0x40, 0x1c]
  "and r1, button_left + button_b"      => [4, 0x01, 36, 0]
  "jump r15"                            => [16, 0xf0, 0, 0]
  "jlt r1, r2, end\nend:"               => [20, 0x21, 4, 0]
  "n = 2 * 3 - 1\n.byte n, -n, 255"     => [5, 251, 255]
  ".org 2\nhere: .word here, -2"        => [0, 0, 2, 0, 0xfe, 0xff]
  ".org 2\n.byte 1\n.org 0\n.fill 2, 7" => [7, 7, 1]
  "show\nend: .fill 6 - end, 7"         => [23, 0, 0, 0, 7, 7]
  ".pixels 12.....f"                    => [0x21, 0, 0, 0xf0]
}

test "each instruction has its own opcode" {
  lines = "set add sub and or xor shl shr mul div mod load store loadw storew".words()
      .map(word => "{word} r1, 2")
    + ["jump 0", "call r1, 0"]
    + "jeq jne jlt jge".words().map(word => "{word} r1, r2, 0")
    + ["buttons r1", "show"]
  for index, line in lines { expect assemble(line)[0] == index + 1 }
}

test "the built-in names are those of the hardware" {
  expect assemble(".word map, sprites, scroll_x, scroll_y, tiles, flip_x, flip_y")
    == assemble(".word 0x1c00, 0x1e00, 0x1e80, 0x1e81, 0x2000, 1, 2")
  expect assemble(".byte button_up, button_down, button_left, button_right, button_a, button_b")
    == [1, 2, 4, 8, 16, 32]
}

fn mistake_in(source: Str) -> Mistake? {
  _ = assemble(source) catch e { return e.mistake }
  none
}

test mistake_in {
  "fly r1"                     => :unknown_instruction("fly")
  "jump nowhere"               => :unknown_name("nowhere")
  ".org later\nlater:"         => :unknown_name("later")
  "r1: show"                   => :bad_name("r1")
  "9 = 1"                      => :bad_name("9")
  "map: show"                  => :defined_twice("map")
  "r1: .org nowhere"           => :bad_name("r1")
  "a:\na: .org -1"             => :defined_twice("a")
  "set r16, 1"                 => :bad_operands
  "set r1"                     => :bad_operands
  "set r1,"                    => :bad_operands
  "set r1, 1 +"                => :bad_operands
  "set r1, r2 + r3"            => :bad_operands
  "jeq r1, 5, 0"               => :bad_operands
  ".pixels 1234567"            => :bad_operands
  ".pixels 1234567g"           => :bad_operands
  ".org"                       => :bad_operands
  ".byte"                      => :bad_operands
  "a b: show"                  => :bad_name("a b")
  ".fill 3"                    => :bad_operands
  "set r1, 65536"              => :out_of_range
  ".byte 256"                  => :out_of_range
  ".byte -128"                 => none
  ".byte -129"                 => :out_of_range
  ".word -32768, 65535"        => none
  ".word -32769"               => :out_of_range
  "n = 0x7fffffffffffffff + 1" => :out_of_range
  ".fill -1, 0"                => :out_of_range
  "n = 0x7fffffffffffffff * 2" => :out_of_range
  ".org 0x3ffc\nshow"          => none
  ".org 0x3ffd\nshow"          => :outside_memory
  "show\n.org 3\n.byte 1"      => :overlap
}

test "a mistake names its line" {
  message = {
    _ = assemble("show\n\nfly")
    ""
  } catch e {
    "{e}"
  }

  expect message == "line 3: there's no instruction called 'fly'"
}

test "LF, CRLF and a lone CR each end a line" {
  source = each("; idle\rshow\rjump 0\r", "; idle\r\nshow\rjump 0\n", "; idle\nshow\njump 0\n")
  expect assemble(source) == [23, 0, 0, 0, 16, 0, 0, 0]
}

test "a mistake's line number counts each line end once" {
  source = each("show\r\n\r\nshow\rbogus\n", "show\n\r\rbogus")
  expect assemble(source) fails AssemblyError { line: 4, mistake: :unknown_instruction("bogus") }
}

table LineEnd | characters: Str {
  lf          | "\n"
  crlf        | "\r\n"
  cr          | "\r"
}

table SampleLine | code: Str {
  empty          | ""
  spaces         | "  "
  comment        | "; a comment"
  instruction    | "jump end"
  commented      | ".byte 1, 2  ; a comment"
  label          | "here:"
  definition     | "n = 2"
  move           | ".org 0x100"
  unknown        | "bogus"
}

type Outcome = program(List<u8>) | refused(AssemblyError)

fn outcome_of(source: Str) -> Outcome {
  :program(assemble(source) catch e { return :refused(e) })
}

test "a source gives the same bytes, or the same error, whichever line ends it has" (
  lines: List<(SampleLine, LineEnd)>,
  has_byte_order_mark: Bool,
) {
  var source: Text = if has_byte_order_mark { "\u{feff}" } else { "" }, with_lf = ""
  for (line, end) in lines {
    written = line.code + end.characters

    // An LF straight after a CR makes a CRLF, and so isn't a line of its own.
    if not (source.ends_with("\r") and written == "\n") { with_lf.add(line.code + "\n") }
    source.add(written)
  }

  expect outcome_of(source + "end: show") == outcome_of(with_lf + "end: show")
}

test "a label on an .org line names the address after the move" {
  program = assemble("load r1, score\nshow\njump 0\nscore: .org 0x100\n.byte 42")
  expect program.size == 257 and program[..4] == [12, 1, 0, 1]
}

test "a label above an .org names the address before the move" {
  program = assemble("load r1, score\nshow\njump 0\nscore:\n.org 0x100\n.byte 42")
  expect program.size == 257 and program[..4] == [12, 1, 12, 0]
}

test "an .org can't use its own line's label" {
  expect assemble("show\nhere: .org here + 8") fails AssemblyError {
    line: 2,
    mistake: :unknown_name("here"),
  }
}

type Labeled = nothing | org(Bool) | instruction | byte | word | fill | pixels
type LabeledLines = List<Labeled> where it.size <= 12

test "every label names the place where its line's bytes go, or the next ones would" (
  lines: LabeledLines,
) {
  var source = "", address = 0, places = List<(Int, List<u8>)>()
  for index, line in lines {
    // A line may move forward or back, but to a stretch of its own, so that nothing overlaps.
    if line is :org(is_far) { address = 0x40 * (index + 1) + 0x400 * Int(is_far) }
    code = match line {
      :nothing => ""
      :org(_) => ".org {address}"
      :instruction => "set r1, {index}"
      :byte => ".byte {index + 1}"
      :word => ".word {index + 1}"
      :fill => ".fill 3, {index + 1}"
      :pixels => ".pixels {(index + 1).zero_pad(8)}"
    }

    source.add("line{index}: {code}\n")
    bytes = assemble(code)
    places.push((address, bytes))
    address += bytes.size
  }

  source.add(".org 0x800\n")
  for index in 0..lines.size { source.add(".word line{index}\n") }

  program = assemble(source)
  for index, (start, bytes) in places {
    expect program.le16(0x800 + 2 * index) == u16(start) and program[start..].starts_with(bytes)
  }
}
