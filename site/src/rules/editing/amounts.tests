test read_number {
  "0"                    => 0
  " 50000 "              => 50_000
  "50,000"               => 50_000
  "1,000,000,000,000"    => 1_000_000_000_000
  "5.5"                  => none
  "50.000"               => none
  "-1"                   => none
  "+1"                   => none
  "5만"                  => none
  "1e3"                  => none
  "50 000"               => none
  "50,00"                => none
  "5000,000"             => none
  ",500"                 => none
  ","                    => none
  "99999999999999999999" => none
}
