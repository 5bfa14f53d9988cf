expect Font.code.wrap("", 70, 2).is_empty()
expect Font.code.wrap("=SUM(B2:B9)+C10", 90, 2) == ["=SUM(B2:B9)+", "C10"]
expect Font.code.wrap("abcdefghijklmnopqrstuvwxyz", 70, 2) == ["abcdefghij", "klmnopqr…"]
expect Font.bold.wrap("法人税の計算", 60, 2) == ["法人税", "の計算"]

test "any text fits its lines" (text: Text, font: Font) {
  lines = font.wrap(text, 60, 3)
  expect lines.size <= 3 and lines.all(line => font.width(line) <= 60)
}
