# Reviews

## 2027-01-08, at 12d16af

**No bug found.** Everything below was tried on the built page in Chromium, with touch emulated. No real phone or other browser was tried.

- **The rules,** beside a model written afresh from README.md: 280 positions from 56 restored games, on five deals and in both games, with moves, Undo and reloads. The rings, scores, coming beats, glows, last card's result and records all agreed.
- **Text to restore:** a backup with CRLF, tabs, no-break spaces or a byte order mark around it, and one that's quoted, capitalized, wrapped or pasted twice. Also half a move, an 85th card, a ring that isn't open, a repeated record, scores around 2^53 and 2^63, and a megabyte of other text.
- **Restoring:** twice, by a double click at six window sizes, over a game and then back again, during another tab's closing beats, just before killing the browser, and at five phone sizes. With storage full or blocked, the page says that it couldn't save.
- **Copy** told the truth with the clipboard allowed, denied, and on plain HTTP. Keys in the dialog didn't reach the game.
- **Size:** with an Endless game of 1,051 moves and 3,000 records, a restore, a move, an Undo and a reload each took under half a second.

### For the owner to decide

README.md allows each of these, but a player could be hurt by it.

1. **Should Restore keep this browser's better scores?** The ticket says that it gives "the backup's best score and records". With a best of 1,590, restoring a backup whose best is 30 leaves 1,590, and the record too. That loses nothing, but a friend's backup, or a made-up one, then stays for good. After one with a best of 9,223,372,036,854,775,807, no later restore could lower it.
2. **Should a line break inside a backup be ignored?** E-mail can wrap a long line, and a finished game's is over 200 characters. A backup with one break after its 20th character gets "That isn't a whole backup.", with no hint that taking the break out would mend it.
3. **Should records survive a save that's cut short?** With just the save's last character removed, a best of 1,590 and deal 1's record were both gone. The page says only that the game was set aside. I could cause this only by editing the save.
4. **Is it all right that a rollback to before Until dawn loses the records?** I served that page again, made one move and came back. Deal 1's record was gone with no message, and the game had become Endless. A tab that was merely left open on that page did no harm: it said that it couldn't save.

I also saw the preview's known exception: in deal 1, after 21 14 36, trying 17 shows a run on the third beat, but 17 and then 31 clears a run on the second, and none comes on the third. The help warns of this.

## 2027-01-08, at cfcbc89

**One small bug found.** This review looked where the last one didn't: at input, timing, the browser's own settings and the other deals. The page was tried as built, in Chromium, with touch and a stylus emulated. No real phone or other browser was tried.

### Bug: one tap can place a card that was never tried, while the rings zoom back

A move is two digits, its ring and then its spoke, as in the ticket.

- **Input:** on a first visit, at 390 by 844, play these by finger: 22 34 15 36 37 15 36 23 23 25 16 13 35. The last opens the fourth ring. Once that has settled, tap Undo. About 0.45 s later, touch the screen once at (195, 271), for 0.15 s. That's in gap 21 once the zoom is over, and ring 3 is still there when the finger lands.
- **Right answer:** the 5 of lotuses is at most tried, and the game still has 12 moves. README.md and the help both say "With a finger, tap to try and tap again to place."
- **What it did:** it placed the card at 21, danced the beat and saved the move, with no preview. Undo takes it back.
- **It also happens without Undo.** After the first 12 moves, try 35, choose the second coming beat and let the rings settle. Tap "Back to now", and then touch as above. The card that was being tried at 35 is placed at 21.
- **It's narrow.** I saw it at gaps 21 and 12, with touches from 0.35 to 0.5 s into the zoom, and only when the edge between two rings passed under the finger. The same tap only tries the card after two seconds, or with reduced motion.

### What else was tried

- **Every deal:** in a scratch test of the rules, all 999,999 were dealt, and each gave its first card a gap that gains points.
- **Random play in two tabs:** up to 1,400 quick clicks, taps, keys and reloads, many of them while the rings turned. After each of 35 rounds, both tabs had the same cards, marks and figures as a fresh tab. Looking ahead never changed the game, and the best score never fell.
- **Fingers and repeats:** 260 taps on the edges of still rings, with small and large fingertips, placed nothing. Nor did a tap or a click outside a dialog, or a second one on Deal, Cancel, Close or Skip. Eight quick presses of Undo took back eight moves.
- **Leaving:** no move was lost by closing the tab straight after it, 12 times, or by killing the browser, 8 times. A tab that was frozen, or reached by Back, caught up with another's restore.
- **Deal numbers:** 20 spellings, in and out of range, and Today's deal in six languages and time zones, including the Thai and Persian calendars.
- **Windows:** play, a win and a loss at 12 sizes from 320 by 480 to 2,560 by 1,080, with every button in reach. Also large text, reduced motion and high contrast.
- **A slow phone:** with the processor slowed six times, the last moves of a 267-move game each held the page for under half a second.

### For the owner to decide

The four questions above are still open. README.md promises nothing about these two.

5. **Should a stylus try a card first, as a finger does?** Its first tap places the card, as a mouse's click does. So with a stylus that can't hover, there's no way to point at a gap and see the preview.
6. **Should the rings stay dark in a light high-contrast theme?** The page turns white there, and the pale arrowheads that give each ring's pace can hardly be seen. The cards can still be read.

## Since then

The bug is fixed, and the owner has settled all six questions. README.md gives the rules as they now stand.
