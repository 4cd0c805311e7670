// Bunting and confetti, which are drawn behind the cake and the guests.
import random
import extra/tui { Color, Frame }
import ./paint { ink }

pub const confetti_beat = 150ms

const colors: [Color; 5] = [
  :numbered(203),
  :numbered(220),
  :numbered(114),
  :numbered(117),
  :numbered(212),
]

const flag_spacing = 6

pub const bunting_rows = 2

pub fn draw_bunting(edit frame: Frame) {
  frame.put(0, 0, "_".repeat(frame.columns), ink(paint.gray))
  for flag in 0..frame.columns / flag_spacing {
    frame.put(2 + flag * flag_spacing, 1, "▀█▀", ink(colors[flag % colors.size]))
  }
}

// The seed is fixed, so that each scrap keeps its column from one frame to the next.
pub fn draw_confetti(edit frame: Frame, time: Duration) {
  var rng = random.new(0)
  beats = time.ms() / confetti_beat.ms()
  for column in 0..frame.columns by 2 {
    row = (rng.below(frame.rows) + beats / rng.between(1, 3)) % frame.rows
    scrap = if row % 2 == 0 { "*" } else { "·" }
    frame.put(column, row, scrap, ink(colors[rng.below(colors.size)]))
  }
}
