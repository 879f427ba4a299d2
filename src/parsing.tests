import ./helpers { as_decimal }
import ./units { second }

test "quantities are read with their units" {
  expect parse_bytes("208") == 208 and parse_bytes("1.5M") == 1_572_864
  expect parse_speed("2.5G") == 2500 and parse_speed("100M") == 100
  expect parse_delay("800ns") == 800_000 and parse_delay("1.5us") == 1_500_000
  expect parse_delay("0s") == 0 and parse_delay("1s") == second
}

test "a quantity that's malformed, inexact or out of range is refused" {
  expect parse_bytes(each("", "K", "-1", "0.5", "1k", "1 K", "9000000000000G")) is none
  expect parse_speed(each("10", "0G", "0.5M", "10001G")) is none
  expect parse_delay(each("5", "-1us", "1.1s", "0.0001ns")) is none
}

test "an exponent has at most three digits" {
  expect parse_bytes("1e003") == 1000 and parse_bytes("1000e-003") == 1
  expect parse_bytes(each("1e0003", "1000e-0003", "1e999999999")) is none
}

test "any size or delay can be written in any unit" (bytes: PoolBytes, delay: Delay) {
  for power, suffix in ["", "K", "M", "G"] {
    expect parse_bytes(as_decimal(bytes, 1 << (10 * power)) + suffix) == bytes
  }

  for power, suffix in ["ns", "us", "ms", "s"] {
    expect parse_delay(as_decimal(delay, Int(1000).pow(power + 1)) + suffix) == delay
  }
}

// These are all the texts of up to five of these characters.
test "a number may be spelled in just the ways that a Decimal may" {
  var texts: List<Text> = [""]
  for _ in 0..5 {
    texts =
      texts.flat_map(text => ["0", "5", ".", "e", "E", "+", "-", "_"].map(last => text + last))
    for text in texts {
      expected: Int? = if Places.read(text) is some(number) and number >= 0 {
        number.units
      } else {
        none
      }

      expect parse_quantity(text, [("", 1_000_000)]) == expected
    }
  }
}

type Places = Decimal(6)
