// A terminal such as TERM=xterm, screen or linux gets the nearest of its 16 colors.

// The style that such a terminal ends up with.
fn in_16_colors(style: Style) -> Style {
  var terminal = tui.Pane.new(2, 1, 0)
  _ = terminal.push(tui.format_runs([tui.Run { text: "x", style }], :ansi16))
  terminal.row(0)[0].style
}

test "a cherry shows in 16 colors" {
  var frame = Frame.new((topping_width, 1))
  draw_topping(edit frame, 0, 0, :cherry)
  shown = in_16_colors(frame.runs()[0][0].style)
  expect shown.color != shown.background
}
