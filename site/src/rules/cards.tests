fn pack_of(deal: Deal, pack: Size) -> List<Card> {
  List.filled_by(28, i => stock_card(deal, pack * 28 + i))
}

test "each pack in the stock has all 28 cards" (deal: Deal, pack: u8) {
  expect Set.of(pack_of(deal, pack)).size == 28
}

test "packs are shuffled afresh for each deal, and each time through" {
  expect pack_of(1, 0) != pack_of(2, 0)
  expect pack_of(1, 0) != pack_of(1, 1)
  expect pack_of(1, 1) != pack_of(2, 0)
}
