test parse_ohms {
  "470"                   => 470_000_000
  "470R"                  => 470_000_000
  "4R7"                   => 4_700_000
  "4k7"                   => 4_700_000_000
  "4.7K"                  => 4_700_000_000
  "2M2"                   => 2_200_000_000_000
  "1m"                    => none
  "4.7k7"                 => none
  "1k1k"                  => none
  "k"                     => none
  "-1k"                   => none
  "1e3"                   => none
  "99999999999999999999M" => none
}

test parse_volts {
  "-1.5V"      => -1_500_000
  "+12"        => 12_000_000
  "83.333mV"   => 83_333
  "0.0000001V" => none
  "--1"        => none
  "+-1"        => none
  "1VV"        => none
  ""           => none
}

test parse_tolerance {
  "0.1%" => 1000
  "50%"  => 500_000
  "51%"  => none
  "1"    => none
}

test parse_turns {
  "25"   => 9000
  "0.75" => 270
  "0"    => none
}

test parse_fraction {
  "-1.2" => (-1_200_000_000, 1_000_000_000)
  "1/12" => (1_000_000_000, 12_000_000_000)
  "1/-2" => none
  "1/"   => none
}

test number_text {
  1.5, 3     => "1.5"
  100.0, 2   => "100"
  100.0, 0   => "100"
  -0.0001, 2 => "0"
}

test "a value that's printed reads back the same" (micro_ohms: Size, tolerance: Tolerance) {
  expect parse_ohms(ohms_text(micro_ohms)) == micro_ohms
  expect parse_tolerance(tolerance_text(tolerance)) == tolerance
}
