// Reads a radius, and prints how many points of the grid are inside a circle of that size.
fn main(0) {
  r0 = call count_points(input)
  jump_if r0, found
  r1 = call complain()
found:
  r1 = call print_digits(r0)
  ret r0
}

fn count_points(1) {
  r1 = call negate(r0)
rows:
  r2 = call negate(r0)
columns:
  r3 = call is_inside(r1, r2, r0)
  r4 = add r4, r3
  r2 = add r2, 1
  r3 = less r2, r0
  jump_if r3, columns
  r1 = add r1, 1
  r3 = less r1, r0
  jump_if r3, rows
  ret r4
}

fn is_inside(3) {
  r3 = call square(r0)
  r4 = call square(r1)
  r3 = add r3, r4
  r4 = call square(r2)
  r3 = less r3, r4
  ret r3
}

fn square(1) {
  r1 = mul r0, r0
  ret r1
}

fn negate(1) {
  r1 = sub 0, r0
  ret r1
}

fn print_digits(1) {
  r1 = div r0, 10
  jump_if r1, more
last:
  r1 = rem r0, 10
  output r1
  ret 0
more:
  r1 = call print_digits(r1)
  jump last
}

fn complain(0) {
  output -1
  output -1
  ret 0
}
