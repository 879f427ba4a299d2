import ./parsing { parse_bytes }
import ./units { microsecond, second }

test "quantities are written in a unit that suits them" {
  expect [0, 1023, 1024, 1536, 12 << 20].map(rounded_size) == ["0", "1023", "1K", "1.5K", "12M"]
  expect [0, 67_200, 2 * microsecond, 90 * second].map(rounded_time)
    == ["0", "67.2ns", "2us", "90s"]
  expect rounded_time(135) == "0.1ns"
}

test "an exact size reads back" (bytes: PoolBytes) {
  expect parse_bytes(size_in_whole_units(bytes)) == bytes
  expect size_in_whole_units(1536 << 10) == "1536K"
}

test size_in_hundredths {
  0             => "0"
  768           => "768"
  8528          => "8528"
  10_240        => "10K"
  10_496        => "10.25K"
  1_069_568     => "1044.5K"
  1_179_648     => "1152K"
  1_310_720     => "1.25M"
  536_870_912   => "512M"
  4_294_967_295 => "4294967295"
  4_294_967_296 => "4G"
}
