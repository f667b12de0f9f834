const sample = Report {
  terminal: 0x0102,
  frame: 0x0304_0506_0708,
  backlog: 0x090a_0b0c,
  urgent_backlog: 0x0d0e_0f10,
}

expect sample.encode()[..16] == [1, 2, 3, 4, 5, 6, 7, 8, 9, 10, 11, 12, 13, 14, 15, 16]
expect sample.encode().size == 20

test "a report reads back" (report: Report) { expect Report.decode(report.encode()) == report }

test "a report is refused if any bit is flipped or its size is wrong" {
  encoded = sample.encode()
  expect Report.decode(encoded[..19]) fails DamagedReport {}
  expect Report.decode(concat([encoded, [u8(0)]])) fails DamagedReport {}
  for bit in 0..8 * encoded.size {
    var damaged = copy encoded
    damaged[bit / 8] ^= u8(1) << (bit % 8)
    expect Report.decode(damaged) fails DamagedReport {}
  }
}
