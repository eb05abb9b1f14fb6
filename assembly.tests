import random
import ./tests/programs

const sample = `
  fn main(0, 3) {
    r0 = input
  L1:
    r1 = call twice(r0, -7)
    output r1
    r0 = sub r0, 1
    jump_if r0, L1
    jump L6
  L6:
    ret 0
  }
  fn twice(2, 2) {
    ret r1
  }

  `

test "each instruction is read, and printed as it was written" {
  module = parse(sample)
  expect module.functions[0].code == [
    :move(0, :input),
    :call(1, 1, [:register(0), :constant(-7)]),
    :output(:register(1)),
    :compute(:sub, 0, :register(0), :constant(1)),
    :jump_if(:register(0), 1),
    :jump(6),
    :ret(:constant(0)),
  ]

  expect listing(module) == sample
}

test "a function gets the registers that it uses, and comments are skipped" {
  module = parse(`
    fn f(1) {  // A comment.
      r4 = r0
      ret r4
    }
    fn g(3) { ret 0 }
    `)

  expect module.functions.map(function => function.registers) == [5, 3]
}

fn complaint(source: Str) -> Text {
  _ = parse(source) catch e {
    return match e {
      scan.ParseError(error) => "{error.column}: {error.message}"
      bytecode.Invalid(invalid) => "{invalid}"
    }
  }

  "accepted"
}

test complaint {
  `f(0) { ret 0 }`                      => "1: expected fn"
  `fn f(65536) { ret 0 }`               => "6: expected a count from 0 to 65535"
  `fn f(0) { ret r65534 }`              => "accepted"
  `fn f(0) { ret r65535 }`              => "15: expected an operand"
  `fn f(0) { stop }`                    => "11: expected an instruction"
  `fn f(0) { r0 = pow 1, 2 }`           => "16: expected a value"
  `fn f(0) { ret 0`                     => "16: expected a word"
  `fn f(0) { jump away }`               => "16: away isn't defined"
  `fn f(0) { a: a: ret 0 }`             => "16: a is defined twice"
  `fn f(0) { r0 = call g() ret 0 }`     => "21: g isn't defined"
  `fn f(0) { ret 0 } fn f(0) { ret 0 }` => "22: f is defined twice"
  `fn "f(0) { ret 0 }`                  => "4: expected a JSON string"
  `fn "f\q"(0) { ret 0 }`               => "4: expected a JSON string"
  `fn "f\`                              => "4: expected a JSON string"
  `fn f#(0) { ret 0 }`                  => "6: expected a number"
  `fn f#1(0) { r0 = call f() ret 0 }`   => "23: f isn't defined"
  `fn ""#1(0) { ret 0 } fn ""#1(0) {`   => "25: \"\"#1 is defined twice"
  `fn f(0) { output 1 }`                => "function f: it doesn't end with a ret or a jump"
}

// ## Names

// `main` calls a second function, and then itself.
fn named(second: Str) -> Module {
  var functions =
    parse(`fn main(0) { r0 = call g()  r0 = call main()  ret r0 }  fn g(0) { ret 1 }`).functions
  functions[1].name = second
  Module.new(functions)
}

test "a listing reads back whatever a function is called" {
  module = named(each(" g", "Vec::push", "é", "", "main", "a\"b\\c // } \n d"))
  expect parse(listing(module)) == module
}

fn calls_listed(second: Str) -> List<Text> {
  listing(named(second)).lines()[1..3].map(line => line.trim().trim_prefix("r0 = call "))
}

test calls_listed {
  "g"         => [`g()`, `main()`]
  "Vec::push" => [`"Vec::push"()`, `main()`]
  "é"         => [`"é"()`, `main()`]
  ""          => [`""()`, `main()`]
  "main"      => [`main#1()`, `main#0()`]
  "\"\\\n"    => [`"\"\\\n"()`, `main()`]
}

test "a call spells a name as its function does" {
  expect complaint(`fn f(0) { r0 = call "f"()  ret r0 }`) == `21: "f" isn't defined`
  quoted = listing(parse(`fn "f"(0) { r0 = call "f"()  ret r0 }`))
  expect quoted.starts_with("fn f(0") and quoted.contains("r0 = call f()")
}

// Joined at random, these make names that are equal, or that look like each other's forms.
const pieces: List<Text> = [
  "f", "fn", "r0", "-1", "#", "#1", "\"", "\\", "//", "(", "}", ":", " ", "\n", "\r", "\\n", "é",
]

test "any valid module's listing reads back as that module" (seed: u32, any_name: Text) {
  var rng = random.new(seed)
  var functions = (if rng.chance(0.5) {
    programs.module(edit rng)
  } else {
    programs.roomy_module(edit rng)
  }).functions

  choices = pieces.first_items(rng.between(1, pieces.size)) + [any_name]
  for edit function in functions {
    function.name = List.filled_by(rng.below(4), _ => choices[rng.below(choices.size)]).join("")
  }

  module = Module.new(functions)
  expect parse(listing(module)) == module
}

test "a name can hold every character" {
  var name = ""
  for code in u32(0)..0x11_0000 {
    if Char.of(code) is some(c) { name.push_char(c) }
  }

  expect parse(listing(named(name))) == named(name)
}
