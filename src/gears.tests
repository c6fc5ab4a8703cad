expect Gears.read("55:21") == Gears { guide: 55, spool: 21 }
expect Gears.read("1000000:1000000") is not none

expect Gears.read(each("", "55", "55:", ":21", "21:55", "5:0", "5:-1", "1000001:2", "5:3:2"))
  is none

test "a pair reads back as it's printed" (gears: Gears) { expect Gears.read("{gears}") == gears }
