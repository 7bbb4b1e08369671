// The cards are round, as Indian ganjifa cards are, so they fit a ring at any angle.
import ../rules/cards { Card, Suit }
import ./geometry { card_radius }

table emblem(suit: Suit) -> Str {
  :flames  => "M1-10C1-4 7-2 7 3A7 6.5 0 0 1-7 3C-7 0-5.5-2-4-4C-3.5-2-3-1-2-1C-3-5-1-8 1-10Z"
  :lotuses => "M0-9Q7-1 0 7Q-7-1 0-9ZM1 8Q3-2 12-3Q11 8 1 8ZM-1 8Q-3-2-12-3Q-11 8-1 8Z"
  :leaves  => "M9-8C9 3 4 9-4 6.5L3-2L-6 5C-9-3-2-8 9-8ZM-6 5L-4 6.5L-7 10L-8.5 8.5Z"
  :moons   => "M0-8.5A8.5 8.5 0 1 0 8.3 2A6.8 6.8 0 0 1 0-8.5Z"
}

// A card, centered on the origin of the drawing that it's in.
pub view Face(card: Card) {
  <g class="face {card.suit.name}">
    <circle class="shadow" cy="3" r={card_radius + 1.0}/>
    <circle class="rim" r={card_radius}/>
    <circle class="beads" r={card_radius - 3.2} pathLength="28"/>
    <circle class="paper" r={card_radius - 6.4}/>
    <text y="6">"{card.rank}"</text>
    <path d={emblem(card.suit)} transform="translate(0 17) scale(0.82)"/>
  </g>
}

// A card among text, which is as wide as `--card-size`.
pub view Picture(card: Card) {
  <svg viewBox="-38 -37 76 76" role="img" aria-label={card.name()}><Face card={card}/></svg>
}
