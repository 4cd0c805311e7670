// A terminal such as TERM=xterm, screen or linux gets the nearest of its 16 colors.
import ./app { App }
import ./player { frame_after, win }

// The style that such a terminal ends up with.
fn in_16_colors(style: Style) -> Style {
  var terminal = tui.Pane.new(2, 1, 0)
  _ = terminal.push(tui.format_runs([tui.Run { text: "x", style }], :ansi16))
  terminal.row(0)[0].style
}

test "a cherry shows in 16 colors" {
  var frame = Frame.new((topping_width, 1))
  draw_topping(edit frame, 0, 0, :cherry)
  shown = in_16_colors(frame.runs()[0][0].style)
  expect shown.color != shown.background
}

// A color and its bright form count as one. Many themes have them nearly alike, and Linux's console
// has no bright backgrounds. Bright black is gray, which stays apart.
fn hue(color: Color) -> Color {
  hues: List<Color> = [:black, :red, :green, :yellow, :blue, :magenta, :cyan, :white]
  if color is :numbered(number) and number != 8 { hues[number % 8] } else { color }
}

// The characters that have the hue of what's behind them.
fn lost_in_16_colors(frame: Frame) -> List<Char> {
  frame.runs().flat_map(row => row.flat_map(run => {
    shown = in_16_colors(run.style)
    run.text.char_list().filter(char => char != ' ' and hue(shown.color) == hue(shown.background))
  }))
}

test "all that's drawn stands out from its background in 16 colors" {
  // The wedding has every guest and topping, and a tall screen has the hair and the bunting.
  size = (100, 50)
  var game = App.new(1, :wedding), lost = Set<Char>()
  for keys in ["", "?", "x\r", "l", "g"] {
    lost.extend(lost_in_16_colors(frame_after(edit game, keys, size)))
  }

  win(edit game)
  lost.extend(lost_in_16_colors(frame_after(edit game, "", size)))
  expect lost.keys() == []
}
