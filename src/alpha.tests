test "a packet may reach the limit, but not pass it" {
  half = Alpha { numerator: 1, denominator: 2 }
  expect half.allows(7, 3, 20) and not half.allows(8, 3, 20) and not half.allows(7, 3, 19)
}

test "however large alpha is, a packet needs free cells" {
  large = Alpha { numerator: 1_000_000, denominator: 1 }
  expect large.allows(0, 3, 3) and not large.allows(0, 3, 2)
}

test "alpha is a fraction or a decimal" {
  expect Alpha.read(each("1/8", "2/16", "0.125")) == Alpha { numerator: 1, denominator: 8 }
  expect Alpha.read(each("", "0", "-1", "1/0", "0/1", "1/", "1/2/3", "1000001")) is none
  expect "{Alpha { numerator: 1, denominator: 8 }} {Alpha { numerator: 4, denominator: 1 }}"
    == "1/8 4"
}
