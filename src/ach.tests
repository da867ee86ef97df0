test "a routing number with one wrong digit is refused" {
  real = each("021000021", "011401533", "121000358")
  expect is_routing_number(real)
  for at in 0..9 {
    for digit in 0..10 {
      typed = "{real[..at]}{digit}{real[at + 1..]}"
      expect is_routing_number(typed) == (typed == real)
    }
  }
}

expect not is_routing_number(each("", "02100002", "0210000210", "02100002a", "0210000é"))

expect is_account_number(each("1", "000123-45X", "12345678901234567"))
expect not is_account_number(each("", "12 34", "123456789012345678", "12é"))

expect is_return_code(each("R03", "R85"))
expect not is_return_code(each("", "R3", "r03", "R033", "C01"))
