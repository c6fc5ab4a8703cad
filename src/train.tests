fn overall(text: Str) -> Text? {
  gears = (try Train.of(try Gearing.read(text))).overall()
  "{gears.guide}:{gears.spool}"
}

expect overall("55:21") == "55:21"
expect overall("51:12,59:13") == "3009:156"
expect overall("7:2, 20:10, 20:12") == "2800:240"
expect overall("100:100,100:100,100:100") == "1000000:1000000"

expect overall(each("", ",", "5:3,", ",5:3", "5:3,,5:3", "5:3,5", "2:1,2:1,2:1,2:1")) is none

// The other stages can make up for one that speeds the guide up, as far as exactly one turn.
expect overall(each("3:5,60:2", "60:2,3:5")) == "180:10"
expect overall("60:2,60:2,3:5") == "10800:20"
expect overall("1:1000000,1000000:1") == "1000000:1000000"
expect overall(each("3:5", "2:1,14:29", "1:1000000,999999:1")) is none

// 101 * 9901 is 1000001.
expect overall(each("101:1,9901:1", "101:101,100:100,100:100", "1000000:1,1000000:1,1000000:1"))
  is none

test "the stages are printed in the order given" {
  text = each("55:21", "59:13,51:12", "51:12,59:13", "20:12,7:2,20:10")
  expect Gearing.read(text).map(train => "{train}") == text
}

test "a train reads back with the same stages and ratio" (train: Train) {
  gearing = Gearing.read("{train}") else panic("a printed train can be read")
  again = Train.of(gearing) else panic("it keeps to the limits")
  expect again == train
}

fn read_bulk(text: Str) -> Bulk? { (try Train.of(try Gearing.read(text))).bulk() }

test "any two trains are ordered by their stages, then their teeth, then from the left" {
  rising =
    ["60:20", "9:1,1:3", "6:1,4:8", "8:4,3:4", "2:1,3:1,1:2", "3:1,2:1,1:2"].filter_map(read_bulk)
  expect rising.size == 6 and every at in 1..6 { rising[at - 1] < rising[at] }
}

test "no text makes the reader panic" (text: Str) { _ = Gearing.read(text) }
