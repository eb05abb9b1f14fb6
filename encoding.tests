import codec
import random { Rng }
import ./assembly
import ./bench/large_programs
import ./tests/plain_encoding
import ./tests/programs

fn sample() -> Module {
  assembly.parse(`
    fn f(1) {
    top:
      r1 = -1
      r1 = mul r0, 300
      output 4294967296
      jump_if input, top
      r0 = call f(r1)
      jump top
      ret r0
    }
    `)
}

test "the format, worked by hand" {
  expect codec.hex(encode(sample()))
    == [
      "52424331 01000000",
      "01000000 66 0100 0200 07000000",
      "00 0100 01ff",
      "12 0100 000000 022c010000",
      "01 030000000001000000",
      "03 04 00000000",
      "04 0000 00000000 0100 000100",
      "02 00000000",
      "05 000000",
    ].join("").replace(" ", "")

  expect decode(encode(sample())).functions == sample().functions
}

fn reads_back(name: Str, operator: Operator, value: Int) -> Bool {
  code: List<Instruction> = [:compute(operator, 0, :constant(value), :input), :ret(:register(0))]
  module = Module.new([Function { name, parameters: 0, registers: 1, code }]) catch _ {
    return false
  }

  bytes = encode(module)
  decoded = decode(bytes) catch _ { return false }
  bytes.size == module.size and decoded.functions == module.functions
}

test "any name, operator and constant reads back" (name: Text, operator: Operator, value: Int) {
  expect reads_back(name, operator, value)
}

test "a constant reads back from either side of each width's limit" {
  limit = each(0x7f, 0x7fff_ffff, Int.max_value() - 1) + each(0, 1)
  expect reads_back("", :add, limit) and reads_back("", :add, -limit - 1)
}

test "a module that's cut short anywhere is refused" {
  bytes = encode(sample())
  for size in 0..bytes.size {
    expect decode(bytes[..size]) fails Malformed { problem: :truncated, .. }
  }
}

fn damaged(at: Size, byte: u8) -> List<u8> {
  var bytes = encode(sample())
  bytes[at] = byte
  bytes
}

test "damage is refused, with its kind" {
  expect decode(damaged(0, 'X')) fails Malformed { problem: :not_a_module, .. }
  expect decode(damaged(7, 0xff)) fails Malformed { problem: :truncated, .. }
  expect decode(damaged(12, 0xff)) fails Malformed { problem: :bad_name, .. }
  expect decode(damaged(21, each(u8(6), 15, 23))) fails Malformed {
    offset: 22,
    problem: :bad_opcode,
  }

  expect decode(damaged(24, 5)) fails Malformed { problem: :bad_operand, .. }
  expect decode(damaged(22, 2)) fails bytecode.Invalid { flaw: :no_such_register(_), .. }
  expect decode(encode(sample()) + [0]) fails Malformed { problem: :trailing_bytes, .. }
}

test "stretches of any size are written as the plain encoder does" (seed: u32) {
  var rng = random.new(seed)
  module = programs.module(edit rng)
  for size in [0, rng.below(20), 1 << 20] {
    expect encode_in_stretches(module, size) == plain_encoding.encode(module)
  }
}

test "more stretches than buffers, and a call with many wide arguments, are written whole" {
  var rng = random.new(1)
  module = large_programs.whole_program(edit rng, 2 * buffer_count + 5)
  expect encode_in_stretches(module, 0) == plain_encoding.encode(module)

  wide = assembly.parse("fn f(300) \{ r0 = call f({"4294967296, ".repeat(299)} input)  ret r0 }")
  expect encode(wide) == plain_encoding.encode(wide)
}

type Reading = module(Module) | malformed(Malformed) | invalid(bytecode.Invalid)

fn reading(bytes: [u8], piece_size: PieceSize?) -> Reading {
  {
    Reading.module(
      if piece_size is some(size) {
        decode_in_pieces(bytes, size)
      } else {
        plain_encoding.decode(bytes)
      }
    )
  } catch e {
    match e {
      Malformed(problem) => :malformed(problem)
      bytecode.Invalid(flaw) => :invalid(flaw)
    }
  }
}

fn expect_plain_reading(edit rng: Rng, bytes: [u8]) {
  for size in [rng.between(1, 40), rng.between(40, 200), 1 << 20] {
    expect reading(bytes, size) == reading(bytes, none)
  }
}

test "pieces of any size read as the plain decoder does, whatever the damage" (seed: u32) {
  var rng = random.new(seed)
  whole = encode(programs.module(edit rng))
  expect_plain_reading(edit rng, whole)
  expect_plain_reading(edit rng, whole[..rng.below(whole.size)])
  expect_plain_reading(edit rng, whole + whole[8..])
  for _ in 0..20 {
    var bytes = copy whole
    for _ in 0..rng.between(1, 2) {
      bytes[rng.below(bytes.size)] = u8(rng.below(if rng.chance(0.8) { 8 } else { 256 }))
    }

    expect_plain_reading(edit rng, bytes)
  }
}

test "a name that holds encoded functions doesn't mislead the decoder" {
  decoy = Function { name: "decoy", parameters: 0, registers: 0, code: [:ret(:input)] }
  name = encode(Module.new(List.filled(9, decoy))).into_text() else panic("it's all ASCII")
  module = Module.new([decoy, Function { ..decoy, name }, decoy, Function { ..decoy, name }])
  bytes = encode(module)
  expect read_piece(bytes, 40, 60)?.start == 58  // That's inside the name.
  for size in 1..bytes.size { expect decode_in_pieces(bytes, size) == module }
}

test "a constant that's wider than it needs to be is counted at its proper width" {
  bytes = codec.from_hex("524243310100000000000000000000000100000005030700000000000000")
    else panic("it's hex")
  expect decode(bytes).size == bytes.size - 7
}
