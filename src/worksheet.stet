// The sums that the player would otherwise do: what the pieces could be worth to one guest, and
// whether that settles how they'll take the next serving.
import ./cake { Slice }
import ./deduction { is_best }
import ./division { Division }
import ./tastes { Tastes }

pub type Verdict = content | envious | unsure

pub data Range { least: Int, most: Int }

// One guest's part of the worksheet. There's a range for each piece, from left to right.
pub data Entry { ranges: List<Range>, verdict: Verdict }

// Whether these are the least and the most that the piece is worth by any of the possible tastes.
pub spec fn Range.spans(self, possible: [Tastes], piece: [Slice]) -> Bool {
  (every guess in possible { @least <= guess.stated_worth(piece) <= @most })
    and (any guess in possible { guess.stated_worth(piece) == @least })
    and (any guess in possible { guess.stated_worth(piece) == @most })
}

pub spec fn Entry.sums_up(
  self,
  possible: [Tastes],
  cake: [Slice],
  division: Division,
  guest: Size,
) -> Bool {
  require division.slices() == cake.size <= Size.max_items(), guest < division.guests()

  @ranges.size == division.guests()
    and every piece, range in @ranges {
      range.spans(possible, cake[division.edges[piece]..division.edges[piece + 1]])
    }
    and (@verdict is :content) == every guess in possible { is_best(guess, cake, division, guest) }
    and (@verdict is :envious)
      == every guess in possible { not is_best(guess, cake, division, guest) }
}

pub fn work_out(possible: [Tastes], cake: [Slice], division: Division, guest: Size) -> Entry {
  require not possible.is_empty(), division.slices() == cake.size, guest < division.guests()
  claim result.sums_up(possible, cake, division, guest)

  ranges = List.filled_by(division.guests(), piece => {
    range_of(possible, cake[division.edges[piece]..division.edges[piece + 1]])
  })

  Entry { ranges, verdict: verdict_on(possible, cake, division, guest) }
}

fn range_of(possible: [Tastes], piece: [Slice]) -> Range {
  require not possible.is_empty()
  claim result.spans(possible, piece)

  worths = possible.map(guess => guess.worth(piece))
  (some(least), some(most)) = (worths.min(), worths.max()) else panic("some tastes are possible")
  Range { least, most }
}

fn verdict_on(possible: [Tastes], cake: [Slice], division: Division, guest: Size) -> Verdict {
  require not possible.is_empty(), division.slices() == cake.size, guest < division.guests()

  if possible.all(guess => is_best(guess, cake, division, guest)) { return :content }
  if possible.any(guess => is_best(guess, cake, division, guest)) { :unsure } else { :envious }
}

// An entry depends on which tastes are possible, and not on how they're listed.
pub proof fn same_tastes_same_entry(
  one: Entry,
  other: Entry,
  ours: [Tastes],
  theirs: [Tastes],
  cake: [Slice],
  division: Division,
  guest: Size,
) {
  require division.slices() == cake.size <= Size.max_items(), guest < division.guests()
  require one.sums_up(ours, cake, division, guest), other.sums_up(theirs, cake, division, guest)
  require every guess in ours { theirs.has(guess) }, every guess in theirs { ours.has(guess) }
  claim one == other
}
