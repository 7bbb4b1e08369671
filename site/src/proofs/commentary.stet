// What the sentence for a move promises. The page never runs this.
part of commentary

// No move ends the game without that warning, and no move that gets it lets the game go on.
pub fn the_last_gap_is_announced(before: Game, aim: Place) -> Bool {
  claim result

  var game = copy before
  if not game.play(aim) { return true }
  sentence = on_aim(aim, before.preview(aim), before.result_after(aim))
  sentence.starts_with("This fills the last gap") == game.is_over()
}
