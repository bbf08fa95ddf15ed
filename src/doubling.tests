import ./plans { Buffer, plain_doubling }

test "the closed form of doubling ends where a buffer that doubles does" {
  start = each(0, 1, 3, 8, 112, 1 << 31)
  length = each(0, 1, 2, 7, 8, 9, 224, 225, (1 << 31) - 1, 1 << 31)
  var buffer = Buffer.new(start)
  buffer.fill_to(length, plain_doubling(start))
  expect by_doubling(u32(start), length) == buffer
}
