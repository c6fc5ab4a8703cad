expect Stage.read("55:21") == Stage { guide: 55, spool: 21 }
expect Stage.read("21:55") == Stage { guide: 21, spool: 55 }
expect Stage.read("1000000:1000000") is not none

expect Stage.read(each("", "55", "55:", ":21", "5:0", "5:-1", "1000001:2", "2:1000001", "5:3:2"))
  is none

test "a pair reads back as it's printed" (stage: Stage) { expect Stage.read("{stage}") == stage }
