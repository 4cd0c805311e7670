// The sums that the player would otherwise do: what the pieces could be worth to one guest, and
// whether that settles how they'll take the next serving.
import ./cake { Slice }
import ./deduction { is_best }
import ./division { Division }
import ./tastes { Tastes }

pub type Verdict = content | envious | unsure

pub data Range { least: Int, most: Int }

// One guest's part of the worksheet. There's a range for each piece, from left to right.
pub data Entry { ranges: List<Range>, verdict: Verdict }

pub fn work_out(possible: [Tastes], cake: [Slice], division: Division, guest: Size) -> Entry {
  require not possible.is_empty(), division.slices() == cake.size, guest < division.guests()

  ranges = List.filled_by(division.guests(), piece => {
    range_of(possible, cake[division.edges[piece]..division.edges[piece + 1]])
  })

  Entry { ranges, verdict: verdict_on(possible, cake, division, guest) }
}

fn range_of(possible: [Tastes], piece: [Slice]) -> Range {
  require not possible.is_empty()
  claim every guess in possible { result.least <= guess.stated_worth(piece) <= result.most }
  claim any guess in possible { guess.stated_worth(piece) == result.least }
  claim any guess in possible { guess.stated_worth(piece) == result.most }

  worths = possible.map(guess => guess.worth(piece))
  (some(least), some(most)) = (worths.min(), worths.max()) else panic("some tastes are possible")
  Range { least, most }
}

fn verdict_on(possible: [Tastes], cake: [Slice], division: Division, guest: Size) -> Verdict {
  require not possible.is_empty(), division.slices() == cake.size, guest < division.guests()
  claim (result is :content) == every guess in possible { is_best(guess, cake, division, guest) }
  claim (result is :envious)
    == every guess in possible { not is_best(guess, cake, division, guest) }

  if possible.all(guess => is_best(guess, cake, division, guest)) { return :content }
  if possible.any(guess => is_best(guess, cake, division, guest)) { :unsure } else { :envious }
}
