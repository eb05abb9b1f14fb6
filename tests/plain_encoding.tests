// A plain encoder and decoder to compare the real ones with. They go through the bytes in order,
// and the decoder then has `Module.new` check the functions.

import cursor { Cursor }
import ../bytecode { Function, Instruction, Module, Operand, Operator }
import ../encoding { Malformed, Problem }

pub fn encode(module: Module) -> List<u8> {
  var out = List<u8>()
  out.extend("RBC1")
  out.put_le32(u32(module.functions.size))
  for function in module.functions { put_function(edit out, function) }

  out
}

fn put_function(edit out: List<u8>, function: Function) {
  out.put_le32(u32(function.name.size))
  out.extend(function.name)
  out.put_le16(function.parameters)
  out.put_le16(function.registers)
  out.put_le32(u32(function.code.size))
  for instruction in function.code { put_instruction(edit out, instruction) }
}

fn put_instruction(edit out: List<u8>, instruction: Instruction) {
  match instruction {
    :move(to, value) => {
      out.push(0)
      out.put_le16(to)
      put_operand(edit out, value)
    }
    :compute(operator, to, left, right) => {
      out.push(u8(16 + Int(operator)))
      out.put_le16(to)
      put_operand(edit out, left)
      put_operand(edit out, right)
    }
    :output(value) => {
      out.push(1)
      put_operand(edit out, value)
    }
    :jump(target) => {
      out.push(2)
      out.put_le32(target)
    }
    :jump_if(condition, target) => {
      out.push(3)
      put_operand(edit out, condition)
      out.put_le32(target)
    }
    :call(to, callee, arguments) => {
      out.push(4)
      out.put_le16(to)
      out.put_le32(callee)
      out.put_le16(u16(arguments.size))
      for argument in arguments { put_operand(edit out, argument) }
    }
    :ret(value) => {
      out.push(5)
      put_operand(edit out, value)
    }
  }
}

fn put_operand(edit out: List<u8>, operand: Operand) {
  match operand {
    :register(from) => {
      out.push(0)
      out.put_le16(from)
    }
    :constant(value) if i8.of(value) is not none => {
      out.push(1)
      out.push(u8.wrap(value))
    }
    :constant(value) if i32.of(value) is not none => {
      out.push(2)
      out.put_le32(u32.wrap(value))
    }
    :constant(value) => {
      out.push(3)
      out.put_le64(u64.wrap(value))
    }
    :input => out.push(4)
  }
}

pub fn decode(bytes: [u8]) -> Module fails Malformed | bytecode.Invalid {
  functions = read_functions(bytes) catch cursor.Error(error) {
    fail Malformed { offset: error.offset, problem: :truncated }
  }

  Module.new(functions)
}

fn read_functions(bytes: [u8]) -> List<Function> {
  var reader = cursor.new(bytes), functions = List<Function>()
  if reader.bytes(4) != "RBC1".bytes { fail malformed(reader, :not_a_module) }
  for _ in 0..reader.le32() { functions.push(read_function(edit reader)) }
  if not reader.is_at_end() { fail malformed(reader, :trailing_bytes) }
  functions
}

fn read_function(edit reader: Cursor) -> Function {
  name_size = reader.le32()
  name = reader.bytes(name_size).utf8() else fail malformed(reader, :bad_name)
  var function = Function { name, parameters: reader.le16(), registers: reader.le16(), code: [] }
  for _ in 0..reader.le32() { function.code.push(read_instruction(edit reader)) }
  function
}

fn read_instruction(edit reader: Cursor) -> Instruction {
  opcode = reader.u8()
  match opcode {
    0 => :move(reader.le16(), read_operand(edit reader))
    1 => :output(read_operand(edit reader))
    2 => :jump(reader.le32())
    3 => :jump_if(read_operand(edit reader), reader.le32())
    4 => :call(reader.le16(), reader.le32(), read_arguments(edit reader))
    5 => :ret(read_operand(edit reader))
    else => {
      operator = Operator.all.get(Int(opcode) - 16) else fail malformed(reader, :bad_opcode)

      :compute(operator, reader.le16(), read_operand(edit reader), read_operand(edit reader))
    }
  }
}

fn read_arguments(edit reader: Cursor) -> List<Operand> {
  var arguments = List<Operand>()
  for _ in 0..reader.le16() { arguments.push(read_operand(edit reader)) }
  arguments
}

fn read_operand(edit reader: Cursor) -> Operand {
  match reader.u8() {
    0 => :register(reader.le16())
    1 => :constant(i8.wrap(reader.u8()))
    2 => :constant(i32.wrap(reader.le32()))
    3 => :constant(Int.wrap(reader.le64()))
    4 => :input
    else => fail malformed(reader, :bad_operand)
  }
}

fn malformed(reader: Cursor, problem: Problem) -> Malformed {
  Malformed { offset: reader.position(), problem }
}
