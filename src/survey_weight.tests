fn weight(text: Str) -> SurveyWeight { SurveyWeight.parse(text) else panic("{text} is a weight") }

fn shown(texts: [Str]) -> Text {
  as_whole_numbers(texts.map(text => weight(text))).map(number => "{number}").join(" ")
}

test "weights are compared as numbers" {
  expect weight(each("2.0", "02", "002.000")) == weight("2")
  expect weight("20") != weight("2.0") and weight("0.2") != weight("2")
  expect weight("1.00000000000000000000000001") != SurveyWeight.one()
  expect weight("1.0") == SurveyWeight.one() and weight("0.00").is_zero()
}

test "only digits with an optional fraction are a weight" {
  text = each(
    "",
    ".",
    ".5",
    "2.",
    "-1",
    "-0",
    "+1",
    "1.-1",
    "1e3",
    "1,5",
    "1.2.3",
    "1 000",
    "1_0",
    "NaN",
    "٣",
  )
  expect SurveyWeight.parse(text) is none
}

test "the limit is exact" {
  expect shown(["0", "1000000000000", "1000000000000.000"]) == "0 1000000000000 1000000000000"
  expect SurveyWeight.parse(each("1000000000001", "1000000000000.00000000000000000001")) is none
}

test "whole numbers keep the weights' ratios" {
  expect shown(["2", "0.5", "1.025", "0", "10.10"]) == "2000 500 1025 0 10100"
}

test "a weight with thousands of places isn't lost" {
  tiny = "0." + "0".repeat(6000)
  expect not weight(tiny + "1").is_zero() and shown([tiny + "1", tiny + "25"]) == "10 25"
}
