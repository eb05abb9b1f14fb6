// A module as bytes. This is the form whose size the inliner's allowance limits.
//
// Numbers are little-endian, and the figures here are widths in bytes.
//
//     module     "RBC1", function count 4, functions
//     function   name size 4, name in UTF-8, parameters 2, registers 2, instruction count 4, code
//     move       opcode 0, register 2, operand
//     output     opcode 1, operand
//     jump       opcode 2, position 4
//     jump_if    opcode 3, operand, position 4
//     call       opcode 4, register 2, function 4, argument count 2, operands
//     ret        opcode 5, operand
//     compute    opcode 16 + the operator's position in Operator, register 2, operand, operand
//     operand    tag 0 and a register 2; tag 1, 2 or 3 and a constant 1, 4 or 8; or tag 4 for input

pub module

import cursor { Cursor }
import parallel
import ./bytecode { Batch, Draft, Function, Instruction, Module, Operand, Operator }
import ./passes/stretches

const magic = "RBC1"

const move_opcode = 0
const output_opcode = 1
const jump_opcode = 2
const jump_if_opcode = 3
const call_opcode = 4
const ret_opcode = 5
const first_operator_opcode = 16

const register_tag = 0
const constant8_tag = 1
const constant32_tag = 2
const constant64_tag = 3
const input_tag = 4

pub fn encode(module: Module) -> List<u8> {
  claim result.size == module.size

  encode_in_stretches(module, stretches.usual_length)
}

type Buffer { bytes: List<u8> = [], used: Size = 0 }

// There are enough to keep the cores busy, and few enough to stay in their caches.
const buffer_count = 32

// Where a function's bytes go isn't known until those before it are encoded. So some stretches are
// encoded side by side, each into a buffer, and then they're all copied into place.
fn encode_in_stretches(module: Module, stretch_length: Size) -> List<u8> {
  claim result.size == module.size

  var out = List.filled(module.size, u8(0)), written = bytecode.module_header_size
  out[..magic.size].copy_from(magic)
  out.store_le32(magic.size, u32(module.functions.size))

  parts = stretches.by_length(module, stretch_length)
  var buffers = List.filled(min(parts.count(), buffer_count), Buffer {})
  var first = 0
  while first < parts.count() {
    invariant written == start_of(module, parts.firsts[first]), out.size == module.size

    buffers.truncate(parts.count() - first)
    firsts = parts.firsts[first..=first + buffers.size]
    fill_buffers(edit buffers, module, firsts)
    prove every k in 0..=buffers.size {
      written + buffers[..k].sum(buffer => buffer.used) == start_of(module, firsts[k])
    }

    written = put_buffers(edit out, written, buffers)
    first += buffers.size
  }

  filled(out, written)
}

// Where a function's bytes begin.
spec fn start_of(module: Module, function: Int) -> Int {
  require 0 <= function <= module.functions.size

  bytecode.module_header_size + bytecode.total_size(module.functions[..function])
}

// The list is made at its full size, so what matters is that the writing ends exactly at its end.
inline fn filled(take out: List<u8>, _written: Size) -> List<u8> {
  proved require _written == out.size

  out
}

// Encodes a stretch into each buffer.
fn fill_buffers(edit buffers: [Buffer], module: Module, firsts: [Int]) {
  proved require firsts.size == buffers.size + 1
  proved require every k in 0..buffers.size {
    0 <= firsts[k] <= firsts[k + 1] <= module.functions.size
  }

  claim every k in 0..buffers.size {
    buffers[k].used == start_of(module, firsts[k + 1]) - start_of(module, firsts[k])
  }

  buffers.parallel_each((nth, edit buffer) => buffer.fill(module, firsts[nth], firsts[nth + 1]))
}

fn Buffer.fill(edit self, module: Module, first: Int, end: Int) {
  require 0 <= first <= end <= module.functions.size
  claim @used == start_of(module, end) - start_of(module, first)

  @used = 0
  for index in first..end {
    module.prefetch_code(index + 2)
    @used = put_function(edit @bytes, @used, module.functions[index])
  }
}

// Copies the buffers to `start`, one after another, and returns where they end.
fn put_buffers(edit out: [u8], start: Size, buffers: [Buffer]) -> Size {
  claim result == start + buffers.sum(buffer => buffer.used)

  var bounds: List<Int> = [start], end = start
  for buffer in buffers {
    end += buffer.used
    bounds.push(end)
  }

  parallel.parts(
    edit out,
    bounds,
    (nth, edit bytes) => bytes.copy_from(buffers[nth].bytes[..buffers[nth].used]),
  )
  end
}

// An instruction takes no more than this, apart from a call's arguments.
const largest_operand = Operand.constant(Int.max_value()).encoded_size()
const largest_instruction = 3 + 2 * largest_operand

// Like the other functions that put something at `start`, it returns where that ends. `out` grows
// to have room, which is quicker than appending each number.
fn put_function(edit out: List<u8>, start: Size, function: Function) -> Size {
  claim result == start + bytecode.function_size(function)

  var at = start + 4 + function.name.size
  make_room(edit out, at + 8)
  out.store_le32(start, u32(function.name.size))
  out[start + 4..at].copy_from(function.name)
  out.store_le16(at, function.parameters)
  out.store_le16(at + 2, function.registers)
  out.store_le32(at + 4, u32(function.code.size))
  at += 8
  for instruction in function.code {
    make_room(edit out, at + largest_instruction)
    at = put_instruction(edit out, at, instruction)
  }

  at
}

inline fn make_room(edit out: List<u8>, size: Size) {
  if size > out.size { out.grow_to(2 * size, 0) }
}

inline fn put_instruction(edit out: List<u8>, start: Size, instruction: Instruction) -> Size {
  claim result == start + bytecode.instruction_size(instruction)

  match instruction {
    :compute(operator, to, left, right) => {
      out[start] = u8(first_operator_opcode + Int(operator))
      out.store_le16(start + 1, to)
      at = put_operand(edit out, start + 3, left)
      put_operand(edit out, at, right)
    }
    :move(to, value) => {
      out[start] = move_opcode
      out.store_le16(start + 1, to)
      put_operand(edit out, start + 3, value)
    }
    :output(value) => {
      out[start] = output_opcode
      put_operand(edit out, start + 1, value)
    }
    :jump(target) => {
      out[start] = jump_opcode
      out.store_le32(start + 1, target)
      start + 5
    }
    :jump_if(condition, target) => {
      out[start] = jump_if_opcode
      at = put_operand(edit out, start + 1, condition)
      out.store_le32(at, target)
      at + 4
    }
    :call(to, callee, arguments) => {
      out[start] = call_opcode
      out.store_le16(start + 1, to)
      out.store_le32(start + 3, callee)
      out.store_le16(start + 7, u16(arguments.size))
      var at = start + 9
      make_room(edit out, at + arguments.size * largest_operand)
      for argument in arguments { at = put_operand(edit out, at, argument) }
      at
    }
    :ret(value) => {
      out[start] = ret_opcode
      put_operand(edit out, start + 1, value)
    }
  }
}

inline fn put_operand(edit out: [u8], start: Size, operand: Operand) -> Size {
  claim result == start + bytecode.operand_size(operand)

  match operand {
    :register(from) => {
      out[start] = register_tag
      out.store_le16(start + 1, from)
      start + 3
    }
    :constant(value) if i8.of(value) is not none => {
      out[start] = constant8_tag
      out[start + 1] = u8.wrap(value)
      start + 2
    }
    :constant(value) if i32.of(value) is not none => {
      out[start] = constant32_tag
      out.store_le32(start + 1, u32.wrap(value))
      start + 5
    }
    :constant(value) => {
      out[start] = constant64_tag
      out.store_le64(start + 1, u64.wrap(value))
      start + 9
    }
    :input => {
      out[start] = input_tag
      start + 1
    }
  }
}

// ## Decoding

pub type Problem = not_a_module | truncated | bad_name | bad_opcode | bad_operand | trailing_bytes

// `offset` is how far the bytes had been read when the problem was found.
pub data Malformed { offset: Size, problem: Problem }

Malformed is Shown {
  fn text(self) -> Text {
    "malformed module at byte {@offset}: {@problem.name.replace("_", " ")}"
  }
}

// A constant may be wider than it needs to be, so the module's size can be less than `bytes.size`.
pub fn decode(bytes: [u8]) -> Module fails Malformed | bytecode.Invalid {
  claim never panics
  claim terminates
  claim if succeeds { result.size <= bytes.size }

  decode_in_pieces(bytes, 256 * 1024)
}

type PieceSize = Int where 1 <= it <= 1 << 32

// The format doesn't say where a function begins, so each piece of the bytes is read on a core of
// its own, from a guess. The answer doesn't depend on the guesses, or on the size of a piece.
fn decode_in_pieces(bytes: [u8], piece_size: PieceSize) -> Module
    fails Malformed | bytecode.Invalid {
  claim never panics
  claim terminates
  claim if succeeds { result.size <= bytes.size }

  pieces = if bytes.size <= piece_size {
    []
  } else {
    parallel.filled_by(bytes.size.ceil_div(piece_size), number => {
      read_piece(bytes, number * piece_size, piece_size)
    })
  }

  batches = read_functions(bytes, pieces) catch cursor.Error(error) {
    fail Malformed { offset: error.offset, problem: :truncated }
  }

  Module.join(batches)
}

// What the bytes from `start` up to `end` hold, if a function does begin at `start`.
type Piece { start: Size, end: Size, batch: Batch }
  claim @batch.originals.is_empty(), 0 <= @batch.size <= @end - @start

// Goes through the bytes in order. It uses a piece if it arrives exactly at that piece's start, and
// reads the rest itself, including the first thing that's wrong.
fn read_functions(bytes: [u8], take pieces: List<Piece?>) -> List<Batch> {
  claim if succeeds {
    every batch in result { batch.originals.is_empty() }
  }

  claim if succeeds {
    bytecode.module_header_size + bytecode.added_size(result) <= bytes.size
  }

  claim never panics
  claim terminates

  var reader = cursor.new(bytes), batches = List<Batch>(), draft = Draft.new()
  if reader.bytes(magic.size) != magic.bytes { fail malformed(reader, :not_a_module) }
  var unread: Int = reader.le32(), between = Batch.new()
  for guess in take pieces {
    piece = take guess else continue
    while unread > 0 and reader.position() < piece.start {
      read_function(edit reader, edit draft, edit between)
      unread -= 1
    }

    if reader.position() == piece.start and piece.batch.functions.size <= unread {
      _ = reader.bytes(piece.end - piece.start)
      unread -= piece.batch.functions.size
      batches.push(replace(edit between, Batch.new()))
      batches.push(take piece.batch)
    }
  }

  for _ in 0..unread {
    invariant is_within(reader, batches, between), draft.is_blank()

    read_function(edit reader, edit draft, edit between)
  }

  if not reader.is_at_end() { fail malformed(reader, :trailing_bytes) }
  batches.push(between)
  batches
}

// What's been read encodes to no more than the bytes that it came from, so no size can overflow.
spec fn is_within(reader: Cursor, batches: [Batch], last: Batch) -> Bool {
  last.originals.is_empty()
    and (every batch in batches { batch.originals.is_empty() })
    and bytecode.added_size(batches) >= 0
    and bytecode.module_header_size + bytecode.added_size(batches) + last.size <= reader.position()
}

// Reads the functions that begin in the `size` bytes at `from`. It gives up on a function that's
// much longer than that, or once wrong guesses have cost as much as reading the piece would.
fn read_piece(bytes: [u8], from: Size, size: PieceSize) -> Piece? {
  claim never panics
  claim terminates

  end = min(from + size, bytes.size)
  window = bytes.first_items(end + size)
  var wasted = 0
  for start in from..end {
    if not looks_like_a_function(window[start..]) { continue }
    var reader = cursor.new(window[start..]), draft = Draft.new(), batch = Batch.new(), last = start
    while last < end and batch.is_sound {
      invariant draft.is_blank(), batch.size <= last - start == reader.position()
      decreases end - last

      read_function(edit reader, edit draft, edit batch) catch _ { break }
      last = start + reader.position()
    }

    // Other bytes sometimes read as one sound function, and hardly ever as two.
    if batch.is_sound and (last >= end or batch.functions.size >= 2) {
      return Piece { start, end: last, batch }
    }

    wasted += reader.position()
    if wasted > size { break }
  }

  none
}

// A longer name is fine, but it isn't where a guess begins.
const longest_likely_name = 1024

fn looks_like_a_function(bytes: [u8]) -> Bool {
  name_size = bytes.le32(0) else return false
  if name_size > longest_likely_name { return false }
  counts = bytes.slice(4 + name_size, 12 + name_size) else return false
  counts.load_le16(0) <= counts.load_le16(2) and 0 < counts.load_le32(4) < bytes.size
}

const smallest_instruction = Instruction.ret(:input).encoded_size()

// A count may be damaged, or a wrong guess. Room for more instructions than this is only made once
// this many have been read, and then for no more than the bytes that are left could hold.
const trusted_length = 512

fn read_function(edit reader: Cursor, edit draft: Draft, edit batch: Batch) {
  proved require draft.is_blank(), batch.originals.is_empty(), batch.size <= reader.position()
  claim never panics
  claim batch.originals == old batch.originals
  claim if fails { batch.size == old batch.size }
  claim if succeeds {
    draft.is_blank() and 0 < batch.size - old batch.size <= consumed(old reader, reader)
  }

  name_size = reader.le32()
  name = reader.bytes(name_size).utf8() else fail malformed(reader, :bad_name)
  parameters = reader.le16()
  registers = reader.le16()
  length = reader.le32()
  draft.reserve(min(length, trusted_length))
  for position in 0..length {
    if position == trusted_length {
      draft.reserve(min(length - position, reader.remaining() / smallest_instruction))
    }

    read_instruction(edit reader, edit draft)
  }

  batch.add(name, parameters, registers, edit draft)
}

inline fn read_instruction(edit reader: Cursor, edit draft: Draft) {
  proved require draft.is_new(), draft.size <= reader.position()
  claim never panics
  claim draft.is_new(), draft.size - old draft.size <= consumed(old reader, reader)

  opcode = reader.u8()
  if Operator.all.get(Int(opcode) - first_operator_opcode) is some(operator) {
    draft.push(
      :compute(operator, reader.le16(), read_operand(edit reader), read_operand(edit reader))
    )
    return
  }

  match opcode {
    encoding.move_opcode => draft.push(:move(reader.le16(), read_operand(edit reader)))
    encoding.output_opcode => draft.push(:output(read_operand(edit reader)))
    encoding.jump_opcode => draft.push(:jump(reader.le32()))
    encoding.jump_if_opcode => draft.push(:jump_if(read_operand(edit reader), reader.le32()))
    encoding.call_opcode => {
      to = reader.le16()
      callee = reader.le32()
      count = reader.le16()
      var arguments = List<Operand>()
      arguments.reserve_exact(count)
      for _ in 0..count { arguments.push(read_operand(edit reader)) }

      draft.push(:call(to, callee, arguments))
    }
    encoding.ret_opcode => draft.push(:ret(read_operand(edit reader)))
    else => fail malformed(reader, :bad_opcode)
  }
}

inline fn read_operand(edit reader: Cursor) -> Operand {
  claim never panics
  claim consumed(old reader, reader) >= if succeeds { bytecode.operand_size(result) } else { 0 }

  tag = reader.u8()

  // The usual two are kept out of the match's jump table, which is slower when it's mispredicted.
  if tag <= constant8_tag {
    return if tag == register_tag {
      :register(reader.le16())
    } else {
      :constant(i8.wrap(reader.u8()))
    }
  }

  match tag {
    encoding.constant32_tag => :constant(i32.wrap(reader.le32()))
    encoding.constant64_tag => :constant(Int.wrap(reader.le64()))
    encoding.input_tag => :input
    else => fail malformed(reader, :bad_operand)
  }
}

spec fn consumed(before: Cursor, after: Cursor) -> Int { after.position() - before.position() }

fn malformed(reader: Cursor, problem: Problem) -> Malformed {
  Malformed { offset: reader.position(), problem }
}
