// Who the guests are. Their looks never hint at their tastes, which are new at every party.
import extra/tui { Color }

pub table Relative | title: Str | color: Color   | hair: Str {
  grandpa          | "Grandpa"  | :numbered(117) | "_▄▄▄_"
  mia              | "Mia"      | :numbered(212) | "@,,,@"
  nana             | "Nana"     | :numbered(183) | ".(@)."
  theo             | "Theo"     | :numbered(215) | `\\|//`
  auntie           | "Auntie"   | :numbered(80)  | "~~*~~"
}

// Each guest keeps their seat, and so their key, from one party to the next.
pub fn seated(guest: Size) -> Relative { Relative.all[guest] }
