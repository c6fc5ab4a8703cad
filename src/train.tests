fn overall(text: Str) -> Text? { Train.read(text).map(train => "{train.overall()}") }

expect overall("55:21") == "55:21"
expect overall("51:12,59:13") == "3009:156"
expect overall("7:2, 20:10, 20:12") == "2800:240"
expect overall("100:100,100:100,100:100") == "1000000:1000000"

expect overall(each("", ",", "5:3,", ",5:3", "5:3,,5:3", "5:3,5", "2:1,2:1,2:1,2:1")) is none

// Each stage needs its larger gear first, even if the others would make up for it.
expect overall(each("3:5,60:2", "60:2,3:5", "60:2,60:2,3:5")) is none

// 101 * 9901 is 1000001.
expect overall(each("101:1,9901:1", "101:101,100:100,100:100", "1000000:1,1000000:1,1000000:1"))
  is none

test "the stages are printed in the order given" {
  text = each("55:21", "59:13,51:12", "51:12,59:13", "20:12,7:2,20:10")
  expect Train.read(text).map(train => "{train}") == text
}

test "a train reads back with the same stages and ratio" (train: Train) {
  again = Train.read("{train}") else panic("a printed train can be read")
  expect "{again}" == "{train}" and again.overall() == train.overall()
}

test "no text makes the reader panic" (text: Str) { _ = Train.read(text) }
