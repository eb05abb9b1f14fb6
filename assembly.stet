// A text form of the bytecode, for writing small programs by hand and reading what became of them.
//
//     fn magnitude(1) {        // The number in parentheses counts the parameters.
//       r1 = less r0, 0
//       jump_if r1, negative
//       ret r0
//     negative:
//       r0 = sub 0, r0
//       ret r0
//     }
//
// A function gets as many registers as it uses, unless it asks for more, as in `fn f(1, 8)`.
//
// A name that isn't a plain word is a JSON string, as in `fn "Vec::push"(2)`. Functions that share
// a name are told apart by a `#` and a number, as in `fn max#3(2)`. A call spells the name as its
// function does.

pub module

import json
import scan
import ./bytecode { Function, Instruction, Module, Operand, Operator, Register }

const word_bytes = ascii_set_where(c => c is 'a'..='z' | 'A'..='Z' | '0'..='9' | '_' | '-' | '.')
const digits = ascii_set("0123456789")

// A use of a function's name or a label, which may come before its definition.
type Mention { name: Str, offset: Size, function: Size, instruction: Size }

type Parser { scanner: scan.Scanner, functions: List<Function> = [], calls: List<Mention> = [] }

pub fn parse(source: Str) -> Module fails bytecode.Invalid | scan.ParseError {
  var parser = Parser { scanner: scan.new(source, scan.Comments { line: "//" }) }
  var names = Map<Str, u32>()
  while parser.scanner.skip_to_token() is not none {
    if not parser.scanner.eat_keyword("fn", word_bytes) { fail parser.scanner.error("expected fn") }
    (name, spelling) = parser.name()
    if names.has(spelling) {
      fail parser.error_at(spelling, "{spelling} is defined twice")
    }

    names[spelling] = u32(parser.functions.size)
    parser.function(name)
  }

  for call in parser.calls {
    callee = names.get(call.name) else fail parser.unknown(call)
    if edit parser.functions[call.function].code[call.instruction] is :call(_, target, _) {
      target = callee
    }
  }

  Module.new(take parser.functions)
}

fn Parser.function(edit self, take name: Text) {
  @scanner.expect_token("(")
  parameters = @count()
  var registers = if @scanner.eat_token(",") { @count() } else { parameters }
  @scanner.expect_token(")")
  @scanner.expect_token("\{")

  var code = List<Instruction>(), labels = Map<Str, u32>(), jumps = List<Mention>()
  while not @scanner.eat_token("}") {
    if @label() is some(label) {
      if labels.has(label) { fail @scanner.error("{label} is defined twice") }
      labels[label] = u32(code.size)
    } else {
      instruction = @instruction(code.size, edit jumps)
      registers = max(registers, u16(instruction.registers_needed()))
      code.push(instruction)
    }
  }

  for jump in jumps {
    position = labels.get(jump.name) else fail @unknown(jump)
    code[jump.instruction].retarget(position)
  }

  @functions.push(Function { name, parameters, registers, code })
}

fn Parser.label(edit self) -> Str? {
  var ahead = @scanner
  name = ahead.eat_word(word_bytes)
  if name.is_empty() or not ahead.eat(":") { return none }
  @scanner = ahead
  name
}

// Leaves each target as 0, for the caller to fill in from the mentions.
fn Parser.instruction(edit self, position: Size, edit jumps: List<Mention>) -> Instruction {
  first = @word()
  match first {
    "output" => :output(@operand())
    "ret" => :ret(@operand())
    "jump" => {
      jumps.push(@mention(@word(), position))
      :jump(0)
    }
    "jump_if" => {
      condition = @operand()
      @scanner.expect_token(",")
      jumps.push(@mention(@word(), position))
      :jump_if(condition, 0)
    }
    else => {
      to = to_register(first) else fail @error_at(first, "expected an instruction")
      @scanner.expect_token("=")
      @assignment(to, position)
    }
  }
}

fn Parser.assignment(edit self, to: Register, position: Size) -> Instruction {
  word = @word()
  if Operator.from_name(word) is some(operator) {
    left = @operand()
    @scanner.expect_token(",")
    return :compute(operator, to, left, @operand())
  }

  if word != "call" {
    return :move(to, to_operand(word) else fail @error_at(word, "expected a value"))
  }

  callee = @mention(@name().1, position)
  @calls.push(callee)
  @scanner.expect_token("(")
  var arguments = List<Operand>()
  while not @scanner.eat_token(")") {
    if not arguments.is_empty() { @scanner.expect_token(",") }
    arguments.push(@operand())
  }

  :call(to, 0, arguments)
}

fn Parser.word(edit self) -> Str {
  word = @scanner.eat_word(word_bytes)
  if word.is_empty() { fail @scanner.error("expected a word") }
  word
}

// A function's name, and how it's spelled here.
fn Parser.name(edit self) -> (Text, Str) {
  is_quoted = @scanner.skip_to_token() == '"'
  start = @scanner.offset()
  name: Text = if is_quoted { @quoted() } else { @word() }
  if @scanner.eat("#") and @scanner.eat_while(digits).is_empty() {
    fail @scanner.error("expected a number")
  }

  (name, @scanner.text_since(start))
}

fn Parser.quoted(edit self) -> Text {
  start = @scanner.offset()
  @scanner.expect_token("\"")
  while @scanner.next() is some(c) and c != '"' {
    if c == '\\' { _ = @scanner.next() }
  }

  json.unquote(@scanner.text_since(start))
    else fail @scanner.error_at(start, "expected a JSON string")
}

fn Parser.count(edit self) -> u16 {
  word = @word()
  to_count(word) else fail @error_at(word, "expected a count from 0 to {bytecode.max_registers}")
}

fn Parser.operand(edit self) -> Operand {
  word = @word()
  to_operand(word) else fail @error_at(word, "expected an operand")
}

// `name` is what was just read.
fn Parser.mention(self, name: Str, instruction: Size) -> Mention {
  from name

  Mention { name, offset: @scanner.offset() - name.size, function: @functions.size, instruction }
}

// An error at the start of the word that was just read.
fn Parser.error_at(self, word: Str, message: Str) -> scan.ParseError {
  @scanner.error_at(@scanner.offset() - word.size, message)
}

fn Parser.unknown(self, mention: Mention) -> scan.ParseError {
  @scanner.error_at(mention.offset, "{mention.name} isn't defined")
}

fn to_count(word: Str) -> u16? { u16.of(try word.to_u64()) }

fn to_register(word: Str) -> Register? {
  number = try to_count(try word.strip_prefix("r"))
  if number < bytecode.max_registers { number } else { none }
}

fn to_operand(word: Str) -> Operand? {
  if word == "input" { return :input }
  if word.to_int() is some(value) { return :constant(value) }
  :register(try to_register(word))
}

// ## Printing

// `parse` reads this back as the same module.
pub fn listing(module: Module) -> Text {
  names = spellings(module.functions)
  var out = ""
  for index, function in module.functions {
    out.add("fn {names[index]}({function.parameters}, {function.registers}) \{\n")
    targets = Set.of(function.code.filter_map(instruction => instruction.jump_target()))
    for position, instruction in function.code {
      if targets.has(u32(position)) { out.add("L{position}:\n") }
      out.add("  {instruction_text(names, instruction)}\n")
    }

    out.add("}\n")
  }

  out
}

// No two are the same, since a name that's shared is followed by its function's number.
fn spellings(functions: [Function]) -> List<Text> {
  var uses = Map<Str, Int>()
  for function in functions { uses.increment(function.name) }

  List.filled_by(functions.size, index => {
    name = functions[index].name
    is_word = not name.is_empty() and name.bytes.all(byte => word_bytes.has(byte))
    written: Text = if is_word { name } else { json.quote(name) }
    if uses.get(name) == 1 { written } else { "{written}#{index}" }
  })
}

fn instruction_text(names: [Text], instruction: Instruction) -> Text {
  match instruction {
    :move(to, value) => "r{to} = {operand_text(value)}"
    :compute(operator, to, left, right) => {
      "r{to} = {operator.name} {operand_text(left)}, {operand_text(right)}"
    }
    :output(value) => "output {operand_text(value)}"
    :jump(target) => "jump L{target}"
    :jump_if(condition, target) => "jump_if {operand_text(condition)}, L{target}"
    :call(to, callee, arguments) => {
      "r{to} = call {names[callee]}({arguments.map(operand_text).join(", ")})"
    }
    :ret(value) => "ret {operand_text(value)}"
  }
}

fn operand_text(operand: Operand) -> Text {
  match operand {
    :register(from) => "r{from}"
    :constant(value) => "{value}"
    :input => "input"
  }
}
