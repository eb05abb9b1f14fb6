import ../assembly

fn template_of(source: Str) -> Template { Template.new(assembly.parse(source).functions[0]) }

fn cleared_in(source: Str) -> List<Register> { template_of(source).cleared }

test cleared_in {
  `fn f(1) { r1 = r0  ret r1 }`                                  => []
  `fn f(1) { r1 = add r1, r0  ret r1 }`                          => [1]
  `fn f(1) { jump_if r0, end  r1 = 5  end: ret r1 }`             => [1]
  `fn f(1) { jump_if r0, other  r1 = 5  jump end  other: r1 = 6  end: ret r1 }` => []
  `fn f(1) { jump start  end: ret r1  start: r1 = 5  jump end }` => []
  `fn f(1) { jump start  end: ret r1  start: jump_if r0, end  r1 = 5  jump end }` => [1]
  `fn f(1) { r2 = call f(r1)  ret r2 }`                          => [1]
  `fn f(0) { ret 0  ret r1 }`                                    => []
  `fn f(1) { r66 = add r64, r65  r2 = add r66, r200  ret r2 }`   => [64, 65, 200]
}

test "only a register that's passed to an unwritten parameter is shared" {
  template = template_of(`fn f(2) { r1 = add r0, r1  ret r1 }`)
  expect template.shared_register(0, :register(9)) == 9
  expect template.shared_register(1, :register(9)) is none
  expect template.shared_register(0, each(Operand.input, :constant(9))) is none
  expect template.count_shared([:register(3), :register(3)]) == 1
}

test "growth, worked by hand" {
  // A call of 12 bytes becomes one move of 6, or two if the argument has to be moved.
  identity = template_of(`fn f(1) { ret r0 }`)
  expect identity.growth(1) == -6 and identity.growth(0) == 0

  // A call of 9 bytes becomes a clear (5), a jump_if (6), a move and a jump (11), and a move (5).
  expect template_of(`fn f(0) { jump_if input, end  ret r0  end: ret 1 }`).growth(0) == 18
}
