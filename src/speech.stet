// Puts a guest's remark into words. Each line has to fit beside the notebook on a small screen.
import ./cake { Topping }
import ./family { Relative }
import ./remark { Remark }

pub table noun(topping: Topping) -> Str {
  :cherry    => "cherries"
  :frosting  => "frosting"
  :nut       => "nuts"
  :chocolate => "chocolate"
  :lemon     => "lemon"
  :mint      => "mint"
}

// Whether they're content, or else whose plate they want.
pub fn complaint_or_thanks(speaker: Relative, said: Remark) -> Text {
  other = family.seated(said.other).title
  if said.is_envious { complaint(speaker, other) } else { thanks(speaker, other) }
}

fn complaint(speaker: Relative, rival: Str) -> Text {
  match speaker {
    :grandpa => "Hmph. I'd rather have {rival}'s."
    :mia => "No fair! I want {rival}'s!"
    :nana => "Not to fuss, but I'd prefer {rival}'s."
    :theo => "Psst, {rival}. I want yours. Swap?"
    :auntie => "Darling, I simply must have {rival}'s."
  }
}

fn thanks(speaker: Relative, other: Str) -> Text {
  match speaker {
    :grandpa => "This'll do. No need for {other}'s."
    :mia => "Yay! I don't even want {other}'s!"
    :nana => "Lovely, dear. I don't envy {other}."
    :theo => "Sweet. You can keep yours, {other}."
    :auntie => "Divine! I shan't swap with {other}."
  }
}

// The clue is about the plate that they'd take, which is their own unless they're envious.
pub fn reason(said: Remark) -> Text {
  plate = if said.is_envious { "It" } else { "Mine" }
  match said.clue {
    :bigger => "{plate} is bigger, and cake is cake!"
    :tie => "The two are just as good to me."
    :taste(topping, feeling) => {
      (less, them) = if topping is :cherry | :nut { ("fewer", "them") } else { ("less", "it") }
      match feeling {
        :loves => "{plate} has more {noun(topping)}. I love {them}!"
        :likes => "{plate} has more {noun(topping)}. I like {them}."
        :ignores => "{plate} has {less} {noun(topping)}. I don't care."
        :hates => "{plate} has {less} {noun(topping)}. I hate {them}!"
      }
    }
  }
}
