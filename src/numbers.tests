import big

test canonical {
  ".9"                             => "9e-1"
  "+0.90"                          => "9e-1"
  "100"                            => "1e2"
  "100.0"                          => "1e2"
  "1E+02"                          => "1e2"
  "-002.50"                        => "-25e-1"
  "10.01e-3"                       => "1001e-5"
  "10e-1"                          => "1e0"
  "-0.0"                           => "0"
  "0e99999999999999999999"         => "0"
  "0.10000000000000000001"         => "10000000000000000001e-20"
  "1e0000000000000000000000000002" => "1e2"
  "10e99999999999999999999"        => "1e100000000000000000000"
  "10e-100000000000000000000"      => "1e-99999999999999999999"
}

test canonical_integer {
  "12"   => some("+12")
  "-010" => some("-10")
  "-00"  => some("+0")
  ""     => none
  "+"    => none
  "-+1"  => none
  "1.0"  => none
}

test "a sum is exact on both sides of where an Int ends, and where it carries or borrows" {
  sign = each("", "-")
  digits = each(
    "0",
    "9223372036854775807",
    "9223372036854775808",
    "9223372036854775809",
    "0009223372036854775809",
    "9999999999999999999",
    "1000000000000000000000000000000000000000000",
  )

  amount = each(-1_000_000_007, -10, -1, 0, 1, 10, 1_000_000_007)
  exact = big.Integer.parse_decimal(sign + digits) else panic("it's an integer")
  expect sum(sign + digits, amount) == "{exact.add_int(amount)}"
}

// The model is arithmetic: each number is counted in ten-thousandths.
test "short numbers are spelled alike just if they're equal" {
  var spellings = Map<Int, Text>(), amounts = Map<Text, Int>()
  for (sign, direction) in [("", 1), ("+", 1), ("-", -1)] {
    for whole in ["", "0", "00", "1", "01", "10", "11", "100", "101"] {
      for fraction in ["", ".0", ".1", ".00", ".01", ".10", ".11"] {
        if whole == "" and fraction == "" { continue }

        hundredths =
          "{whole}{fraction.trim_prefix(".").pad_end(2, '0')}".to_int() else panic("digits")
        for (exponent, power) in [
          ("", 0),
          ("e-0", 0),
          ("e1", 1),
          ("E+02", 2),
          ("e-1", -1),
          ("E-2", -2),
        ] {
          amount = direction * hundredths * Int(10).pow(power + 2)
          spelled = canonical("{sign}{whole}{fraction}{exponent}")
          expect spellings.get_or_insert(amount, spelled) == spelled
          expect amounts.get_or_insert(spelled, amount) == amount
        }
      }
    }
  }
}
