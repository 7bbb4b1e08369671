# Widening Circles Patience

This is a patience game on rings that turn around a lamp, each at its own pace. You put the card that you've drawn in a gap, and every ring takes a step, which is called a beat. Cards that line up in rank order along a spoke leave and score, and enough of those runs open a wider ring. It's for players who like to plan a few beats ahead.

## Running it

The game is a page of HTML and SVG, written in Stet. Stet's pages are experimental, and this one has only been tried in Chromium.

    stet run --watch    # serves the page, and prints its address
    stet test           # with --scripts, also runs those in test/, which need Python 3
    stet prove          # proves the claims
    stet release        # writes the site to site/dist

## Your first move

Open that address. A first visit plays deal 1 of the game called Until dawn, with the 2 of leaves in hand.

1. Point at the gap that glows with "+30", on the middle ring just left of the top. That tries your card there, and the page says "Here it makes 3-2-1 on this beat."
2. Click it. The rings step, a 3, your 2 and a 1 line up on a spoke, and the page says "Cleared 3-2-1 for 30 points."

You now have 30 points, 17 gaps and 83 cards still to place. The ? button has help with planning, and lists the keys.

## The rules

- There are seven spokes. From the lamp outward, the rings step 1, −1, 2, −2, 3 and −3 spokes clockwise on each beat.
- Cards rank from 1 to 7, in four suits. The stock is one shuffled pack after another. Six cards from a spare pack start on the rings.
- A run is three or more neighboring cards on a spoke that count up or down by one. Ranks don't wrap around. Runs leave just after the rings step.
- If runs share a card, the longest leaves. **In a tie, the one nearer the lamp leaves.**
- Runs of three to six cards score 30, 80, 150 and 240, or double in one suit. A beat's points are multiplied by its number of runs.
- There are three rings at first, and another opens after 3, 10 and 20 runs. Each run since the last ring opened lights one lamp on the rim, out of 3, then 7, then 10. Once the sixth ring is open, every lamp is lit.
- The game ends when a beat leaves no gap. You can put any ending aside to see the rings, and bring it back.

There are two games. **Endless** has only those rules, and is played for points. **Until dawn** can be won, and adds these:

- The stock is the deal's first three packs, after its usual opening, so there are 84 cards to place and 90 in all. No later card is shown or gets a mark.
- Six closing beats follow the last card's beat, one at a time. Runs leave, score and open rings as usual, but nothing can be tried or placed, and no coming beat can be chosen. A button or a reload skips to the ending, and another tab goes straight there.
- **The game comes out if 10 cards or fewer are then left,** and with more it's lost. A beat that leaves no gap, even the last card's, loses it at once, with no closing beats and no result for the records.

## Playing

Point at a gap to try your card there, and click to place it. With a keyboard, the arrows try it, and Enter or Space places the card that's being tried, also straight after looking ahead.

With a finger or a stylus, tap to try and tap again to place. A tap places a card only if it was already being tried in that gap when the touch began, and still is. Any other tap at most tries it, whatever is moving. A stylus that can hover also tries a card by pointing, and then one tap places it.

A gap glows if your card would make a run there, and a dashed mark shows where the next card could. Where they share a gap, the mark sits below the glow's points. In a high-contrast theme, light or dark, the rings keep a dark ground, so that all this is as easy to see as usual.

### Looking ahead

The page lists the seven coming beats. Their counts aren't estimates, but a later card's run can break up a run that was shown, and so bring the end sooner. Choosing a beat turns the rings to it, and "Back to now" turns them back. Neither places a card or changes the game. Afterward, a card that was tried by pointing stays tried only while the pointer is on its gap, and one that was tried with the keys or a tap stays.

In Until dawn, the coming beats count no card as placed once the stock has run out, and "too late" and the glows follow those counts. Closing beats are marked, unless the gaps would run out before them. Trying the last card also says how many cards would be left and whether the game would come out, unless it fills the last gap.

### Undo, New game and records

Each press of Undo takes back one move, with any closing beats, as far as the deal. There's no Redo.

New game offers either game, with the current one chosen, and any numbered deal, or today's. Undo can't bring back the game that it replaces, so it warns you from a game's first move until its last.

You have one best score for both games. Each deal also has a record, which is its best result in Until dawn, won or lost: the fewest cards left, and then the highest score. A result counts for both as soon as the last card is placed. The ending says when it's a new record, even after a reload, and an equal result isn't one. A record is shown while its deal is played Until dawn, and in New game, which also counts the deals that have come out.

**The best score never falls, and a record never gets worse,** through Undo, new games, restores, reloads or play in another tab. The limits are a save that can't be read, and playing in the version from before Until dawn, which loses the records.

## Saves and backups

The game, the best score and the records are kept in the browser, and outlast its crashing. A save from before there were two games is Endless. All tabs share one game, and a tab that has missed another's save shows that save in place of making its own change.

### Taking your play to another browser

Choose Backup in New game, and copy the line, which holds the game, the best score and the records, but not the sound setting. Copy says whether it worked. If another tab plays on, the line follows, and no longer says that it was copied. In the other browser, choose Backup, paste the line and press Restore.

- Restore replaces the game with the very one that was backed up, and warns of that just when New game would. It opens at its ending if its last card is placed. It's saved like any other, and Undo goes back through its moves, but doesn't undo the restore.
- Restore keeps the higher best score, and each deal's better record. A friend's backup, or a made-up one, counts like any other. A restored ending says "New record" only if it did when it was backed up, and this browser had none as good.
- Anything but a whole backup is refused, including one that's cut short, has a move that can't be played, or fails its checksum. Spaces, tabs and line breaks are ignored anywhere, so mail may wrap it. A no-break space counts as a space, and a ">" that quotes a line doesn't.
- Refused text stays in the box. A tab that has missed another's save restores nothing, says so, and keeps the text for another press.
- Making a backup, pasting one or having one refused changes nothing, and any closing beats go on meanwhile.

### A damaged save

Nothing is taken from a save that isn't well-formed JSON. Otherwise its game, its best score and each record are kept if they can be read, whatever is wrong with the others.

- A game needs a deal and places that are in range, a known kind, and no move onto a card, on a ring that isn't open, or after its last. One that can't be read is set aside, and play starts from an earlier version's save if there is one, or else as on a first visit. The page says so under the rings until the next save, which copies the text to the key "widening-circles.unread".
- A best score has to be a whole number from 0 up that fits in 64 bits. If it's bad or missing, the game's score becomes the best, or a record's score if that's higher. If the game or the best score is damaged, a higher best in an earlier version's save is taken instead. A sound save takes nothing from that one.
- A record needs a deal, 0 to 41 cards and a score from 0 up. If the saved game has a result, that still counts for its deal.

## What's proved

These hold for every position. It isn't proved that the code never panics, or that dealing ends. The proofs cover the rules, and not the page around them: what it passes to the rules, what it draws, and how it decodes and stores a save are only tested.

- **Turning a ring never changes the order of its cards.** Each card leaves in a run or lands where its ring's pace takes it, and none appears from nowhere (`turning_keeps_the_order`, `Circle.step`). Every ring moves, and no two move together (`each_ring_has_its_own_pace`), but the paces themselves are only tested.
- **Runs leave by the rules above.** Only runs leave, each counts once for its own cards, shared cards go as stated, and no run is left standing (`a_run_is_in_rank_order`, `runs_on`, `runs_to_clear`, `no_run_is_left_standing`). Points, new rings and lamps follow the rules too (`points_for`, `Game.play`, `Circle`, `Circle.progress`), though the lamps on six rings are only tested.
- **A move is accepted exactly when it names a gap, and there's a card to place.** It's added to the same game's moves, and the cards come in the order that was shown. A refused move changes nothing (`Game.play`).
- **Both games end just when the rules say,** and the count of gaps is exact (`Game.is_over`, `Circle.gaps`). Until dawn's 90 cards are always accounted for, and its closing beats, its result and its coming out follow the rules (`Game.cards_to_place`, `Game.after_closing`, `Game.result_at_dawn`, `Result.comes_out`). Endless always has another card, and never a closing beat (`Game.card`, `Game`).
- **The preview comes true, until a card that it didn't have leaves in a run.** If you place the card that you tried, if any, and play on as you like, each beat has the runs, points, gaps and closing mark that were shown. A beat is "too late" exactly when the game ends before it (`follow_preview`). A tried card's own beat always comes true, and so does all that's shown for the last card (`Game.play`, `the_last_card_comes_true`). Unless more cards are placed, no run lies beyond the seven beats (`no_run_lies_beyond_the_horizon`).
- **The marks agree with the preview.** If no more cards are placed, a card leaves just when its countdown ends, and one with none stays (`a_countdown_comes_true`). A gap glows just if the card would leave in the preview of trying it there, with that preview's beat and change in points (`a_glow_matches_the_preview`). Adding up a preview's points is only tested, as are the dashed marks.
- **"This fills the last gap" is said exactly when that move's own beat ends the game** (`the_last_gap_is_announced`). Otherwise the last card's sentence says "come out" just if the game would (`on_aim`). The number that it prints is only tested.
- **A game's deal, kind and moves replay to that very game,** as far as its last card, and without the last move, to the game as it was before (`reached`, `undo_takes_back_one_move`). A replay stops at the first illegal move (`Game.after`). That the page saves those moves, and that its Undo drops one, is only tested.
- **No save has a worse record or a lower best score than the one that it follows.** A result becomes the record, and is called new, exactly when the deal has none as good (`Saved.with_game`, `enter`). Falling back on an earlier version's save lowers no best score, and changes no record, readable game or sound save (`Saved.backed_by`).
- **A saved game is read in full if all its moves can be played, and otherwise set aside** (`read_save`). Finding them in the save's text, and showing the message, are only tested.
- **A backup restores the very game,** with as good a best score and records, however it's wrapped and whatever the other browser had (`a_backup_is_restored`). One that's cut short is always refused (`a_cut_backup_is_refused`). Both proofs are for saves with no score below 0 and no record above 41 cards. That the page has no others is only tested.
- **A restore keeps the better scores and records, and makes none up.** Each is this browser's, the backup's or the restored game's, and "New record" follows the rule above (`Saved.with_backup`). It isn't proved that the restored game's result becomes a record if the backup lacks it, but the page's own backups have that record or a better one.

Three things are checked at run time. A save is checked as it's read. Text is restored only if it's in range, can be played, and is just what the page would write, apart from spaces (`read_backup`). The code panics if a card is tried or put anywhere but in a gap, an index is out of range or a sum overflows.

## What's only tested

- Whole games are played beside a separate, plain model, which checks the paces and the glows' points. The dashed marks are compared with the next preview, and with the model as the stock runs out.
- Shuffling is tested, and so is that each deal gives the first card a run to make. Rare beats, such as tied runs or a run of six, come from recorded games. A change to the shuffle would break those, as it would players' saves.
- Everything about the page is only tested: its drawing, figures, sentences, controls, timing, dialogs, saves and tabs, on three to six rings and on small screens. The test of a crash only takes away the storage that one may lose, and a refusal to copy is faked.
- The checksum is tested to show a changed character, and lines that are lost or swapped. It doesn't stop anyone from making up a backup.
- Taps are tested all through the zoom, and while other things change. A stylus is only emulated. Screenshots show that the rings keep nine tenths of their contrast in Chromium's high-contrast themes.

No test checks how the animations look or how the sounds sound.

## The code

These paths are under site/src.

- rules/ has the rules and their claims, with no vars or views. rules/proofs/ and proofs/ have the lemmas and the promises that span several calls, which the page never runs.
- session.stet holds the game that's being played, pacing.stet times its beats, and sound.stet plays them.
- aiming.stet has how a card is tried, let go and placed. keys.stet and steering.stet have the shortcuts.
- saves.stet reads a save and makes the next, and save_slots.stet keeps it in the browser. backups.stet writes and reads a backup, and copying.stet copies it.
- outlook.stet derives the preview, commentary.stet words it, and app.stet and views/ draw the page.

Tests lie beside the code, and share helpers.tests and rules/recordings.tests. Stet's page tests finish each CSS transition at once, and have no stylus or high-contrast theme, so the scripts in the project's test/ drive Chromium for those.

The page uses Stet's look, icons, dialog, tooltips and shortcuts. It leaves out extra/undo, since the saved moves are already a history that outlasts a reload. It leaves out widgets/toasts, since most beats have news, which one line under the rings gives without covering anything, and Copy and Restore answer beside their own fields. It leaves out extra/data_table, since the coming beats are seven buttons with nothing to sort or filter.
