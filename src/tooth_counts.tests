fn tidied(text: Str) -> Text? { ToothCounts.read(text).map(counts => "{counts}") }

expect tidied("21") == "21"
expect tidied("55, 12-14, 34") == "12,13,14,34,55"
expect tidied("13,12-14,13-13") == "12,13,14"
expect tidied("999999-1000000") == "999999,1000000"
expect tidied(each("", ",", "12,", "0", "-5", "5-", "14-12", "1-2-3", "1.5", "1000001")) is none
expect tidied("99999999999999999999999") is none

test "no text makes the reader panic" (text: Str) { _ = ToothCounts.read(text) }
