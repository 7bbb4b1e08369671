// The cards, and the order in which a deal draws them.
import random

pub const highest_rank = 7
pub const pack_size = highest_rank * Suit.all.size

pub type Rank = Int where 1 <= it <= highest_rank
pub type Suit = flames | lotuses | leaves | moons
pub data Card { rank: Rank, suit: Suit }

// A deal's number decides every card in a game, so two people can play the same one.
pub const last_deal = 999_999
pub type Deal = Int where 1 <= it <= last_deal, "Choose a deal from 1 to 999999."

pub fn Card.name(self) -> Text { "{@rank} of {@suit.name}" }

pub fn shuffled_pack(edit rng: random.Rng) -> List<Card> {
  var pack = List<Card>()
  for suit in Suit.all {
    for rank in 1..=highest_rank { pack.push(Card { rank, suit }) }
  }

  rng.shuffle(edit pack)
  pack
}

// When one pack is used up, a freshly shuffled one follows it.
pub fn stock_card(deal: Deal, position: Size) -> Card {
  var rng = random.stream(deal, position / pack_size)
  shuffled_pack(edit rng)[position % pack_size]
}
