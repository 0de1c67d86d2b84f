import ./rules/design { Support }
import ./rules/forecast { Forecast }

test "no example is overloaded" {
  expect not Forecast(each(Example.all).plan()).shaft(each(Support.all)).is_overloaded()
}
