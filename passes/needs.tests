import ../assembly

// The call to `leaf` in `helper` can't run.
const source = `
  fn ping(0) { r0 = call pong()  r0 = call leaf()  ret r0 }
  fn pong(0) { r0 = call ping()  ret r0 }
  fn main(0) { r0 = call helper()  r0 = call helper()  ret r0 }
  fn helper(0) { ret 1  r0 = call leaf()  ret r0 }
  fn leaf(0) { ret 0 }
  `

fn needs_for(exports: [Int]) -> Needs {
  module = assembly.parse(source)
  Needs.new(module, Survey.new(module), exports)
}

fn Needs.standings(self) -> List<Text> {
  @functions().map(need => "{need.standing.name} {need.calls}")
}

test "a cycle that no export reaches is unreachable, and its calls aren't counted" {
  expect needs_for([2]).standings()
    == ["unreachable 0", "unreachable 0", "exported 0", "called 2", "called 1"]
  expect needs_for([2]).removed_size() == 38 + 29
}

test "an export that's called or repeated is visited only once" {
  expect needs_for(each([0, 1, 3], [3, 1, 3, 0, 0])).standings()
    == ["exported 1", "exported 1", "unreachable 0", "exported 0", "called 2"]
}

test "an empty list needs nothing, and no list needs everything" {
  expect needs_for([]).removed_size() == assembly.parse(source).size - 8
  unlisted = Needs.keep_all
  expect unlisted.is_exported(3) and not unlisted.is_removed(3) and unlisted.removed_size() == 0
}
