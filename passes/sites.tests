test share {
  10, 1, 3 => 3
  10, 0, 0 => 0
  Int.max_value(), Int.max_value(), 2 * i128(Int.max_value()) => 0x3fff_ffff_ffff_ffff
}
