// Thresholds, bounds and stand-ins are all rounded to the nearest F32, and have to be finite.
import applegrade { Model, Range, as_read, one_split, refusal, with_settings, with_tree }

test "a threshold may have a sign, a bare point, a leading zero or an exponent" {
  model = Model.load(one_split.replace("120", each("+120", "120.", "0120", "1.2E2", ".12e+3")))
  expect model.grades[model.grade([120.0, 5.0]).grade] == "cull"
  expect model.grades[model.grade([121.0, 5.0]).grade] == "fancy"
}

test "a threshold can't have a separator, another base, a unit or half an exponent" {
  word = each("1_20", "0x78", "120g", "1e")
  expect refusal(one_split.replace("120", word))
    == "line 5: `{word}` isn't a number that fits a 32-bit float"
}

test "a threshold has to be a finite number" {
  number = each("nan", "inf", "-inf", "1e39", "1,5", "heavy")
  expect refusal(with_tree("if weight <= {number}\nvote cull\nelse\nvote fancy"))
    == "line 5: `{number}` isn't a number that fits a 32-bit float"
}

test "a bound has to be a finite number" {
  number = each("nan", "inf", "-inf", "1e39", "-1e39", "1,5", "heavy")
  expect refusal(with_settings(each("trust color {number} 1", "trust color 0 {number}")))
    == "line 4: `{number}` isn't a number that fits a 32-bit float"
}

test "a stand-in has to be a finite number" {
  number = each("nan", "inf", "-inf", "1e39", "-1e39", "1,5", "missing")
  expect refusal(with_settings("assume color {number}"))
    == "line 4: `{number}` isn't a number that fits a 32-bit float"
}

test "a range's bounds are compared once they're rounded" {
  expect as_read(with_settings("trust color 16777217 16777216")).ranges
    == [none, Range { low: 16_777_216.0, high: 16_777_216.0 }]
  expect as_read(with_settings("trust color 1e-60 -0")).ranges
    == [none, Range { low: 0.0, high: 0.0 }]
  expect refusal(with_settings("trust color 16777218 16777216"))
    == "line 4: the trusted range of `color` starts above where it ends"
}

test "a stand-in is rounded like a threshold" {
  expect as_read(with_settings("assume color 16777217")).stand_ins == [none, 16_777_216.0]
  expect as_read(with_settings("assume weight 1e-60\nassume color -3.4028235e38")).stand_ins
    == [0.0, F32.min_value()]
}
