// A slow worksheet that follows the rules word for word. It starts afresh each time from what the
// player has seen and heard, and uses none of the program's own arithmetic.
import ./division { Division }
import ./party { Party }
import ./samples { model_worth }
import ./tastes { Feeling, Tastes }
import ./worksheet { Entry, Range }

fn piece_worths(current: Party, guess: Tastes, cuts: Division) -> List<Int> {
  List.filled_by(cuts.plates.size, piece => {
    model_worth(guess, current.cake()[cuts.edges[piece]..cuts.edges[piece + 1]])
  })
}

fn is_possible(current: Party, guest: Size, guess: Tastes) -> Bool {
  if guess.feelings.count(feeling => feeling is :loves) != 1 { return false }
  for kind, known in current.notebook[guest].feelings {
    if known is some(feeling) and feeling != guess.feelings[kind] { return false }
  }

  current.history.all(serving => {
    (said, plates) = (serving.remarks[guest], serving.division.plates)
    worths = piece_worths(current, guess, serving.division)
    said.is_envious == (worths[plates[guest]] != worths.max())
      and (not said.is_envious or worths[plates[said.other]] == worths.max())
  })
}

pub fn model_entry(current: Party, guest: Size) -> Entry {
  (menu, cuts) = (current.menu(), current.division)
  var rows = List<List<Int>>()

  // Each digit of `way`, in base 4, is the feeling about one topping.
  for way in 0..4.pow(menu.size) {
    var guess = Tastes {}
    for at, topping in menu {
      guess.feelings[Int(topping)] = Feeling.all[(way >> (2 * at)) & 3]
    }

    if is_possible(current, guest, guess) { rows.push(piece_worths(current, guess, cuts)) }
  }

  ranges = List.filled_by(cuts.plates.size, piece => {
    worths = rows.map(row => row[piece]).sorted()
    Range { least: worths[0], most: worths[worths.size - 1] }
  })

  content = rows.count(row => row[cuts.plates[guest]] == row.max())
  Entry {
    ranges,
    verdict: if content == rows.size {
      :content
    } else if content == 0 {
      :envious
    } else {
      :unsure
    },
  }
}
