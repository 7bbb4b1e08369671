# Widening Circles Patience

A patience game on rings that turn around a lamp, each at its own pace. Put the card that you've drawn in a gap, and every ring takes a step. Cards that line up in rank order along a spoke leave and score, and enough runs open a wider ring.

It's a page of HTML and SVG, written in Stet. Stet's pages are experimental, and this one has only been tried in Chromium.

    stet run --watch    # serves the page, and prints its address
    stet test
    stet prove
    stet release        # writes the site to site/dist

## Playing

Point at a gap to try your card there, and click to place it. With a finger, tap to try and tap again to place. With a keyboard, use the arrows and Enter. A gap glows if your card would make a run there, and choosing one of the seven coming beats turns the rings to it. The ? button explains the rest.

The game and your best score are kept in the browser. A first visit plays deal 1, and New game offers any numbered deal, or today's. Undo has no limit, and doesn't lower the best score.

## The rules

- There are seven spokes. From the lamp outward, the rings step 1, −1, 2, −2, 3 and −3 spokes clockwise on each beat.
- Cards rank from 1 to 7, in four suits. The stock is one shuffled pack after another. Six cards from a spare pack start on the rings.
- A run is three or more neighboring cards on a spoke that count up or down by one. Ranks don't wrap around. Runs leave just after the rings step.
- If runs share a card, the longest leaves. **In a tie, the one nearer the lamp leaves.**
- Runs of three to six cards score 30, 80, 150 and 240, or double in one suit. A beat's points are multiplied by its number of runs.
- There are three rings at first, and another opens after 3, 10 and 20 runs. The game ends when a beat leaves no gap.

## What's proved

These hold for every position, for calls that return. It isn't proved that the code never panics.

- **Turning a ring never changes the order of its cards.** On a beat, each card either leaves in a run or lands where its ring's pace takes it, and none appears from nowhere (`turning_keeps_the_order`, `Circle.step`).
- **The longest run wins a shared card, and then the one nearest the lamp.** Only runs leave, and no two that leave share a card. A run is passed over only if it loses a card to such a winner (`runs_to_clear`, `a_run_is_in_rank_order`, `runs_on`).
- **The preview comes true.** A move clears just the runs, and scores just the points, that its preview had for the first beat (`Game.play`). On later beats just the previewed cards leave, wherever more are placed, until one of those newer cards leaves in a run itself or the game ends (`forecast`, `the_preview_comes_true`).
- A move is accepted exactly when it names a gap, and a refused one changes nothing. The game is over exactly when there's no gap, and rings open at 3, 10 and 20 runs.

## What's only tested

- The paces and the scoring, by examples and by playing whole games beside a separate, plain model.
- The preview's count of gaps and its "too late" warning, the cards and points that it lists for later beats, and that no run lies beyond its seven beats.
- Shuffling, and that each deal gives the first card a run to make.
- The page itself: the drawing, the glowing gaps and other marks, the figures, the mouse, touch and keys, Undo, saving, two tabs at once, and small screens.

No test checks how the animations look or how the sounds sound.

## The code

site/src/rules/ has the rules and their proofs, with no vars or views. session.stet holds the game that's being played, outlook.stet derives the preview from it, and views/ draws them.

The page uses Stet's look, icons, dialog, tooltips and shortcuts. It leaves out three parts that might have fitted:

- extra/undo, since the saved list of moves is already the history, and outlasts a reload.
- widgets/toasts, since there's news on most beats, and one line under the rings gives it without covering anything.
- extra/data_table, since the coming beats are seven buttons in a fixed order, with nothing to sort or filter.
