test "one byte too many takes another cell" {
  expect cells_for(256, 256) == 1 and cells_for(257, 256) == 2
  expect cells_for(64, 65536) == 1 and cells_for(65535, 32) == 2048
}

test "a frame's time includes its preamble and gap" {
  expect wire_time(64, 10_000) == 67_200  // This is the well-known 14.88 million frames a second.
  expect wire_time(1230, 1000) == 10 * microsecond
  expect wire_time(64, 9000) == 74_667
}

test "a wire time is the same without dividing" (bytes: FrameBytes, speed: Megabits) {
  expect ByteTime(speed).wire_time(bytes) == wire_time(bytes, speed)
}

test "even the largest frames' times are exact at awkward speeds" {
  speed = each(1, 3, 7, 7_999_999, 8_000_001, 9_999_991, 10_000_000)
  byte_time = ByteTime(speed)
  for bytes in 65_000..=65_535 {
    expect byte_time.wire_time(FrameBytes(bytes)) == wire_time(FrameBytes(bytes), speed)
  }
}
