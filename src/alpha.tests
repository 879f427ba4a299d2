import ./helpers { as_decimal }

test "a packet may reach the limit, but not pass it" {
  half = Alpha { numerator: 1, denominator: 2 }
  expect half.allows(7, 3, 20) and not half.allows(8, 3, 20) and not half.allows(7, 3, 19)
}

test "however large alpha is, a packet needs free cells" {
  large = Alpha { numerator: 1_000_000, denominator: 1 }
  expect large.allows(0, 3, 3) and not large.allows(0, 3, 2)
}

test "alpha is a fraction or a decimal" {
  expect Alpha.read(each("1/8", "2/16", "0.125")) == Alpha { numerator: 1, denominator: 8 }
  expect Alpha.read(each("", "0", "-1", "1/0", "0/1", "1/", "1/2/3", "1000001")) is none
  expect "{Alpha { numerator: 1, denominator: 8 }} {Alpha { numerator: 4, denominator: 1 }}"
    == "1/8 4"
}

type Numerator = Int where 1 <= it <= 4_000_000

test "any decimal is the same alpha as its fraction, if that's in range" (numerator: Numerator) {
  for twos in 0..=21 {
    for fives in 0..=9 {
      denominator = Int(5).pow(fives) << twos
      common = numerator.gcd(denominator)
      read = Alpha.read(as_decimal(numerator, denominator))
      expect read == Alpha.read("{numerator}/{denominator}")
      if max(numerator, denominator) / common > 1_000_000 {
        expect read is none
      } else {
        expect read == Alpha { numerator: numerator / common, denominator: denominator / common }
      }
    }
  }
}

test "only an alpha's lowest terms have to be in range" {
  text = each("0.0000019073486328125", "1.9073486328125e-6", "19073486328125/10000000000000000000")
  expect Alpha.read(text) == Alpha { numerator: 1, denominator: 1 << 19 }
}
