expect tenths(each(" 2.5 ", "2,5", "+2.5", "02.5", "٢٫٥")) == 2.5
expect whole("−3") == -3 and whole("3.") == 3 and hundredths("-,5") == -0.5

expect whole(each("3.000", "3,000", "3.0", "20,000", "1 000", "1e3", "99999999999999999999"))
  is none

expect hundredths(each("0,125", "1,000.5", "1.000,5", "1.2.", "1e-1", "1.e1", "NaN")) is none
expect hundredths(each("", ".", "-", "-.", ".-5", "--5", "5-")) is none

test "a number reads as it's written, and not at all with a decimal too many" (
  number: Int,
  has_comma: Bool,
) {
  mark = if has_comma { "," } else { "." }
  (one, two) = (Tenths.units(number), Hundredths.units(number))
  (with_one, with_two) = ("{one}".replace(".", mark), "{two}".replace(".", mark))
  expect whole("{number}") == number and tenths(with_one) == one and hundredths(with_two) == two
  expect whole(with_one) is none and tenths(with_two) is none and hundredths("{with_two}0") is none
}

test "a number with fewer decimals than are kept has the same value" (number: i32) {
  expect tenths("{number}") == Tenths.units(Int(number) * 10)
  expect hundredths("{Tenths.units(number)}") == Hundredths.units(Int(number) * 10)
}
