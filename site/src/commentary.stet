// The sentence under the rings, which says what has happened and what to do next.
import ./rules/game { Game }
import ./rules/run { Run, points_for }

pub fn on_last_beat(game: Game) -> Text {
  if game.is_over() { return "No gap remains, so the dance is over." }
  if game.last_runs.is_empty() { return "Place the {game.card().name()} in a gap." }

  widening = if game.has_just_widened { " A wider ring opens!" } else { "" }
  "Cleared {names(game.last_runs)} for {points_for(game.last_runs)} points.{widening}"
}

fn names(runs: [Run]) -> Text {
  runs
    .map(run => if run.is_one_suit() { "{run.name()} in one suit" } else { run.name() })
    .join(" and ")
}
