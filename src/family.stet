// Who the guests are. Their looks never hint at their tastes, which are new at every party.
import extra/tui { Color }

pub table Relative | title: Str | color: Color   | hair: Str | greeting: Str {
  grandpa          | "Grandpa"  | :numbered(117) | "_▄▄▄_"   | "In my day, we shared one raisin."
  mia              | "Mia"      | :numbered(212) | "@,,,@"   | "Is it cake time? Is it cake time NOW?"
  nana             | "Nana"     | :numbered(183) | ".(@)."   | "Oh, what a beauty. Mind the knife!"
  theo             | "Theo"     | :numbered(215) | `\\|//`   | "I skipped lunch for this."
  auntie           | "Auntie"   | :numbered(80)  | "~~*~~"   | "Do astonish me, darling."
}

// Each guest keeps their seat, and so their key, from one party to the next.
pub fn seated(guest: Size) -> Relative { Relative.all[guest] }
