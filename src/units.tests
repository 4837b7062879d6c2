test parse_time {
  "00:00"                     => 0
  "8:30"                      => 510
  "23:59"                     => 1439
  "00:05+2"                   => 2885
  "24:00"                     => none
  "08:60"                     => none
  "08:5"                      => none
  "0830"                      => none
  "-1:00"                     => none
  "08:30+"                    => none
  "08:30+-1"                  => none
  "08:30+9223372036854775807" => none
}

test parse_size {
  "0"                     => none
  "512"                   => none
  "0B"                    => 0
  "512B"                  => 512
  "400kB"                 => 400_000
  "5MB"                   => 5_000_000
  "2GB"                   => 2_000_000_000
  "MB"                    => none
  "1.5MB"                 => none
  "-1kB"                  => none
  "5KB"                   => none
  "9223372036854775807kB" => none
  "9223372036854775808B"  => none
}

test format_size {
  0         => "0B"
  1_500_000 => "1500kB"
  5_000_000 => "5MB"
  1_001     => "1001B"
}

test format_delay {
  59   => "59 min"
  120  => "2 h"
  1501 => "25 h 1 min"
}

test "a printed time reads back the same" (time: Time) {
  expect parse_time(format_time(time)) == time
}

test "a printed size reads back the same" (size: ByteCount) {
  expect parse_size(format_size(size)) == size
}
