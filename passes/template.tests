import random
import ../bench/large_programs
import ../tests/helpers { first_function }
import ../tests/programs

// If the function can be swept, both ways have to give the same template.
fn template_of(source: Str) -> Template {
  function = first_function(source)
  var sweeper = Sweeper.new()
  general = Template.new(function)
  if Template.swept(function, edit sweeper) is some(swept) { expect swept == general }
  general
}

fn cleared_in(source: Str) -> List<Register> { template_of(source).cleared }

test cleared_in {
  `fn f(1) { r1 = r0  ret r1 }`                                  => []
  `fn f(1) { r1 = add r1, r0  ret r1 }`                          => [1]
  `fn f(1) { jump_if r0, end  r1 = 5  end: ret r1 }`             => [1]
  `fn f(1) { jump_if r0, other  r1 = 5  jump end  other: r1 = 6  end: ret r1 }` => []
  `fn f(1) { jump start  end: ret r1  start: r1 = 5  jump end }` => []
  `fn f(1) { jump start  end: ret r1  start: jump_if r0, end  r1 = 5  jump end }` => [1]
  `fn f(1) { r2 = call f(r1)  ret r2 }`                          => [1]
  `fn f(0) { ret 0  ret r1 }`                                    => []
  `fn f(1) { r66 = add r64, r65  r2 = add r66, r200  ret r2 }`   => [64, 65, 200]
}

fn unread_in(source: Str) -> List<Int> {
  found = template_of(source).parameters
  List.filled_by(found.count, each => each).filter(each => found.usage(each).is_unread)
}

test unread_in {
  `fn f(3) { ret r1 }`                      => [0, 2]
  `fn f(1) { r0 = 9  ret 1 }`               => [0]
  `fn f(1) { r0 = 9  ret r0 }`              => []
  `fn f(1) { ret 1  ret r0 }`               => []
  `fn f(2) { r0 = call f(7, r1)  ret 0 }`   => [0]
  `fn f(6) { top: r5 = r0  r5 = add r1, r2  output r3  jump_if r4, top  ret 0 }` => [5]
  `fn f(2) { r2 = add r64, r65  ret r128 }` => [0, 1]
}

test "an unread parameter is found on both sides of the mask's limit" {
  size = each(16, 17, 18, 70)
  unread = each(0..size)
  var source = "fn f({size}) \{"
  for parameter in 0..size {
    source.add(if parameter == unread { " r{parameter} = 1" } else { " output r{parameter}" })
  }

  expect unread_in(source + " ret 0 }") == [unread]
}

test "only a register that's passed to an unwritten parameter is shared" {
  template = template_of(`fn f(2) { r1 = add r0, r1  ret r1 }`)
  expect template.shared_register(0, :register(9)) == 9
  expect template.shared_register(1, :register(9)) is none
  expect template.shared_register(0, each(Operand.input, :constant(9))) is none
  expect template.omitted([:register(3), :register(3)]) == Omitted { count: 1, size: 6 }
}

test "an unread parameter needs no move, written or not, unless it's given input" {
  template = template_of(each(`fn f(1) { ret 1 }`, `fn f(1) { r0 = 9  ret 1 }`))
  expect template.omitted([:register(3)]) == Omitted { count: 1, size: 6 }
  expect [127, 128, 1 << 31].map(value => template.omitted([:constant(value)]).size) == [5, 8, 12]
  expect template.omitted([:input]) == Omitted { count: 0, size: 0 }
}

test "growth, worked by hand" {
  // A call of 12 bytes becomes one move of 6, or two if the argument has to be moved.
  identity = template_of(`fn f(1) { ret r0 }`)
  expect identity.growth(Omitted.of_registers(1)) == -6
  expect identity.growth(Omitted.of_registers(0)) == 0

  // A call of 9 bytes becomes a clear (5), a jump_if (6), a move and a jump (11), and a move (5).
  expect template_of(`fn f(0) { jump_if input, end  ret r0  end: ret 1 }`)
      .growth(Omitted.of_registers(0))
    == 18
}

test "a sweep finds what the general method does" (seed: u32) {
  var rng = random.new(seed), sweeper = Sweeper.new()
  modules = [
    programs.module(edit rng),
    large_programs.whole_program(edit rng, 8),
    programs.roomy_module(edit rng),
  ]
  for function in modules.flat_map(module => module.functions) {
    if sweeper.sweep(function) is some(facts) { expect facts == search.find_facts(function) }
  }
}

test "code that's too tangled to sweep is still followed" {
  var source = "fn f(0) \{ jump back20  back0: ret r5"
  for n in 1..=20 { source.add(" back{n}: jump back{n - 1}") }
  source.add("}")
  var sweeper = Sweeper.new()
  expect sweeper.sweep(first_function(source)) is none
  expect cleared_in(source) == [5]
}

test "a local is followed around a loop that has two ways in" {
  // Whichever way in is visited first, the other brings a local that's still unwritten.
  expect cleared_in(`
    fn f(0) {
      jump_if input, side
      r0 = 1
    top:
      output r0
      jump_if input, bottom
      ret 0
    side:
      r1 = 1
    bottom:
      output r1
      jump top
    }
    `)
    == [0, 1]
}

test "parameters are shared on both sides of the mask's limit" {
  template = template_of(`fn f(18) { r14 = 1  r16 = 1  ret r0 }`)
  expect [13, 14, 15, 16, 17].map(each => template.shared_register(each, :register(9)) == 9)
    == [true, false, true, false, true]
  expect template_of(`fn f(16) { r14 = 1  ret r14 }`).omitted(List.filled(16, :register(0))).count
    == 15
}
