test "every spelling of a line is the same number" {
  expect parse(each("08031234567", "0803 123 4567", "+234-803-123-4567", "2348031234567"))
    == 8_031_234_567
}

test "anything else is refused" {
  expect parse(
    each(
      "",
      "0803123456",
      "080312345678",
      "008031234567",
      "01231234567",
      "0+803123456",
      "+448031234567",
      "0803123456x",
    )
  ) is none
}

test "a number reads back as it's written" (number: Number) {
  expect parse(format(number)) == number
}
