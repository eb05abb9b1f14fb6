// A module as bytes. This is the form whose size the inliner's allowance limits.
//
// Numbers are little-endian, and the figures here are widths in bytes.
//
//     module     "RBC1", function count 4, functions
//     function   name size 4, name in UTF-8, parameters 2, registers 2, instruction count 4, code
//     move       opcode 0, register 2, operand
//     output     opcode 1, operand
//     jump       opcode 2, position 4
//     jump_if    opcode 3, operand, position 4
//     call       opcode 4, register 2, function 4, argument count 2, operands
//     ret        opcode 5, operand
//     compute    opcode 16 + the operator's position in Operator, register 2, operand, operand
//     operand    tag 0 and a register 2; tag 1, 2 or 3 and a constant 1, 4 or 8; or tag 4 for input

pub module

import cursor { Cursor }
import ./bytecode { Function, Instruction, Module, Operand, Operator }

const magic = "RBC1"

const move_opcode = 0
const output_opcode = 1
const jump_opcode = 2
const jump_if_opcode = 3
const call_opcode = 4
const ret_opcode = 5
const first_operator_opcode = 16

const register_tag = 0
const constant8_tag = 1
const constant32_tag = 2
const constant64_tag = 3
const input_tag = 4

pub fn encode(module: Module) -> List<u8> {
  claim result.size == module.size

  var out = List<u8>()
  out.reserve(module.size)
  out.extend(magic)
  out.put_le32(u32(module.functions.size))
  spec start = out.size
  for index, function in module.functions {
    invariant out.size == start + bytecode.total_size(module.functions[..index])

    put_function(edit out, function)
  }

  out
}

fn put_function(edit out: List<u8>, function: Function) {
  claim out.size == old out.size + function.encoded_size()

  out.put_le32(u32(function.name.size))
  out.extend(function.name)
  out.put_le16(function.parameters)
  out.put_le16(function.registers)
  out.put_le32(u32(function.code.size))
  spec start = out.size
  for position, instruction in function.code {
    invariant out.size == start + function.code[..position].sum(done => done.encoded_size())

    put_instruction(edit out, instruction)
  }
}

fn put_instruction(edit out: List<u8>, instruction: Instruction) {
  claim out.size == old out.size + instruction.encoded_size()

  match instruction {
    :move(to, value) => {
      out.push(move_opcode)
      out.put_le16(to)
      put_operand(edit out, value)
    }
    :compute(operator, to, left, right) => {
      out.push(u8(first_operator_opcode + Int(operator)))
      out.put_le16(to)
      put_operand(edit out, left)
      put_operand(edit out, right)
    }
    :output(value) => {
      out.push(output_opcode)
      put_operand(edit out, value)
    }
    :jump(target) => {
      out.push(jump_opcode)
      out.put_le32(target)
    }
    :jump_if(condition, target) => {
      out.push(jump_if_opcode)
      put_operand(edit out, condition)
      out.put_le32(target)
    }
    :call(to, callee, arguments) => {
      out.push(call_opcode)
      out.put_le16(to)
      out.put_le32(callee)
      out.put_le16(u16(arguments.size))
      for argument in arguments { put_operand(edit out, argument) }
    }
    :ret(value) => {
      out.push(ret_opcode)
      put_operand(edit out, value)
    }
  }
}

fn put_operand(edit out: List<u8>, operand: Operand) {
  claim out.size == old out.size + operand.encoded_size()

  match operand {
    :register(from) => {
      out.push(register_tag)
      out.put_le16(from)
    }
    :constant(value) if i8.of(value) is not none => {
      out.push(constant8_tag)
      out.push(u8.wrap(value))
    }
    :constant(value) if i32.of(value) is not none => {
      out.push(constant32_tag)
      out.put_le32(u32.wrap(value))
    }
    :constant(value) => {
      out.push(constant64_tag)
      out.put_le64(u64.wrap(value))
    }
    :input => out.push(input_tag)
  }
}

// ## Decoding

pub type Problem = not_a_module | truncated | bad_name | bad_opcode | bad_operand | trailing_bytes

// `offset` is how far the bytes had been read when the problem was found.
pub data Malformed { offset: Size, problem: Problem }

Malformed is Shown {
  fn text(self) -> Text {
    "malformed module at byte {@offset}: {@problem.name.replace("_", " ")}"
  }
}

// A constant may be wider than it needs to be, so the module's size can be less than `bytes.size`.
pub fn decode(bytes: [u8]) -> Module fails Malformed | bytecode.Invalid {
  functions = read_functions(bytes) catch cursor.Error(error) {
    fail Malformed { offset: error.offset, problem: :truncated }
  }

  Module.new(functions)
}

// Nothing is reserved for a count that's been read, since the bytes may not bear it out.
fn read_functions(bytes: [u8]) -> List<Function> {
  claim never panics

  var reader = cursor.new(bytes), functions = List<Function>()
  if reader.bytes(magic.size) != magic.bytes { fail malformed(reader, :not_a_module) }
  for _ in 0..reader.le32() { functions.push(read_function(edit reader)) }
  if not reader.is_at_end() { fail malformed(reader, :trailing_bytes) }
  functions
}

fn read_function(edit reader: Cursor) -> Function {
  name_size = reader.le32()
  name = reader.bytes(name_size).utf8() else fail malformed(reader, :bad_name)
  var function = Function { name, parameters: reader.le16(), registers: reader.le16(), code: [] }
  for _ in 0..reader.le32() { function.code.push(read_instruction(edit reader)) }
  function
}

fn read_instruction(edit reader: Cursor) -> Instruction {
  opcode = reader.u8()
  match opcode {
    encoding.move_opcode => :move(reader.le16(), read_operand(edit reader))
    encoding.output_opcode => :output(read_operand(edit reader))
    encoding.jump_opcode => :jump(reader.le32())
    encoding.jump_if_opcode => :jump_if(read_operand(edit reader), reader.le32())
    encoding.call_opcode => :call(reader.le16(), reader.le32(), read_arguments(edit reader))
    encoding.ret_opcode => :ret(read_operand(edit reader))
    else => {
      operator = Operator.all.get(Int(opcode) - first_operator_opcode)
        else fail malformed(reader, :bad_opcode)

      :compute(operator, reader.le16(), read_operand(edit reader), read_operand(edit reader))
    }
  }
}

fn read_arguments(edit reader: Cursor) -> List<Operand> {
  var arguments = List<Operand>()
  for _ in 0..reader.le16() { arguments.push(read_operand(edit reader)) }
  arguments
}

fn read_operand(edit reader: Cursor) -> Operand {
  match reader.u8() {
    encoding.register_tag => :register(reader.le16())
    encoding.constant8_tag => :constant(i8.wrap(reader.u8()))
    encoding.constant32_tag => :constant(i32.wrap(reader.le32()))
    encoding.constant64_tag => :constant(Int.wrap(reader.le64()))
    encoding.input_tag => :input
    else => fail malformed(reader, :bad_operand)
  }
}

fn malformed(reader: Cursor, problem: Problem) -> Malformed {
  Malformed { offset: reader.position(), problem }
}
