test "each ink gets its own basic color, and any other color turns plain" {
  for ink in Ink.all { expect basic_color(ink.mid_tone) == ink.basic }
  expect basic_color(:numbered(200)) is :usual
}
