import ./helpers { as_decimal }

test "one byte too many takes another cell" {
  expect cells_for(256, 256) == 1 and cells_for(257, 256) == 2
  expect cells_for(64, 65536) == 1 and cells_for(65535, 32) == 2048
}

test "a frame's time includes its preamble and gap" {
  expect wire_time(64, 10_000) == 67_200  // This is the well-known 14.88 million frames a second.
  expect wire_time(1230, 1000) == 10 * microsecond
  expect wire_time(64, 9000) == 74_667
}

test "a wire time is the same without dividing" (bytes: FrameBytes, speed: Megabits) {
  expect ByteTime(speed).wire_time(bytes) == wire_time(bytes, speed)
}

test "even the largest frames' times are exact at awkward speeds" {
  speed = each(1, 3, 7, 7_999_999, 8_000_001, 9_999_991, 10_000_000)
  byte_time = ByteTime(speed)
  for bytes in 65_000..=65_535 {
    expect byte_time.wire_time(FrameBytes(bytes)) == wire_time(FrameBytes(bytes), speed)
  }
}

test "quantities are read with their units" {
  expect parse_bytes("208") == 208 and parse_bytes("1.5M") == 1_572_864
  expect parse_speed("2.5G") == 2500 and parse_speed("100M") == 100
  expect parse_delay("800ns") == 800_000 and parse_delay("1.5us") == 1_500_000
  expect parse_delay("0s") == 0 and parse_delay("1s") == second
}

test "a quantity that's malformed, inexact or out of range is refused" {
  expect parse_bytes(each("", "K", "-1", "0.5", "1k", "1 K", "9000000000000G")) is none
  expect parse_speed(each("10", "0G", "0.5M", "10001G")) is none
  expect parse_delay(each("5", "-1us", "1.1s", "0.0001ns")) is none
}

test "quantities are written in a unit that suits them" {
  expect [0, 1023, 1024, 1536, 12 << 20].map(bytes_text) == ["0", "1023", "1K", "1.5K", "12M"]
  expect [0, 67_200, 2 * microsecond, 90 * second].map(time_text) == ["0", "67.2ns", "2us", "90s"]
}

test "an exact size reads back" (bytes: PoolBytes) {
  expect parse_bytes(exact_bytes_text(bytes)) == bytes
  expect exact_bytes_text(1536 << 10) == "1536K"
}

test reserve_text {
  0             => "0"
  768           => "768"
  8528          => "8528"
  10_240        => "10K"
  10_496        => "10.25K"
  1_069_568     => "1044.5K"
  1_179_648     => "1152K"
  1_310_720     => "1.25M"
  536_870_912   => "512M"
  4_294_967_295 => "4294967295"
  4_294_967_296 => "4G"
}

test "any size or delay can be written in any unit" (bytes: PoolBytes, delay: Delay) {
  for power, suffix in ["", "K", "M", "G"] {
    expect parse_bytes(as_decimal(bytes, 1 << (10 * power)) + suffix) == bytes
  }

  for power, suffix in ["ns", "us", "ms", "s"] {
    expect parse_delay(as_decimal(delay, Int(1000).pow(power + 1)) + suffix) == delay
  }
}

// These are all the texts of up to five of these characters.
test "a number may be spelled in just the ways that a Decimal may" {
  var texts: List<Text> = [""]
  for _ in 0..5 {
    texts =
      texts.flat_map(text => ["0", "5", ".", "e", "E", "+", "-", "_"].map(last => text + last))
    for text in texts {
      expected: Int? = if Places.read(text) is some(number) and number >= 0 {
        number.units
      } else {
        none
      }

      expect parse_quantity(text, [("", 1_000_000)]) == expected
    }
  }
}

type Places = Decimal(6)
