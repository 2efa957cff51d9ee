# Keep the Stokers Awake

This is a terminal game for practicing how to hold an audience. You tell a serial of 24 scenes to a steamship's four stokers, so that they keep shoveling until dawn. Each line that you type is an event that raises a question, answers some, or keeps one warm. The stokers guess aloud, give up on what's left too long, and nod off, and if too few are awake, the steam runs out. At the end you get your tale, an account of who leaned in or slept, and your loose ends.

## Playing a night
Build the game, and tell three scenes with a red herring in the middle:

    stet build
    printf 'theft vera\nclue rook\narrest moss vera\n' | tmp/main --seed 1

The third scene begins:

        Under Moss's floorboards the constables found Vera's sapphire. Moss
        confessed, and was sentenced to hang.

    - Dolly: "NO! After the clue against Rook?"
    - Olaf: "Well. I've been wrong before."
    - Kwame: "OF COURSE! I read too much into the clue against Rook!"

To play at the keyboard, run `tmp/main`. Each stoker has a favorite character, and `--seed N` plays night number N, whose favorites are always the same. In the game, `help` lists the events, `cast` lists the people, `questions` shows which answers can be told now and each stoker's guess and patience, `tale` prints the tale so far, and `quit` ends the night.

To reach dawn, keep about three questions open, give each stoker one about their favorite, and let each ripen for a few scenes. To get there with nobody napping, you have to watch the gauges.

## Making the tale your own
Add a colon and up to 1,000 characters to tell an event in your own words, as in `theft vera: The safe stood open!` The game doesn't read your words, so the stokers react as they would to the stock ones, and the rules about wording bind only those.

Revising takes no time:
- `reword N: WORDS` gives scene N new words, and `reword N` gives it the stock ones.
- `back` takes back the last scene, and `back N` takes back scene N and all after it.
- `cut N` takes out just scene N. The later ones move up and keep your words, and the questions are numbered afresh. If that leaves the night over, you can still revise it, and `quit` prints the account.

Each of these prints any words of yours that it takes away, in a line that you can type back in, as in `Was 1: stall: Fog came in.`

## Keeping a night
With `tmp/main --keep tale.txt`, each change is in that file before you see it. Use the option again to carry on, or to revise a night that's over. The file is your manuscript, and you can edit it between games:

    night 1
    theft vera: The safe stood open!
    clue rook

A bad line is reported with its number, and the file is left alone. If the file changes while a game has it open, that game stops at its next change rather than save over it.

## Limits
- A cut is refused if the other scenes can't all be told without that one, as when an arrest needs its theft, or the steam would run out before your last scene. The game names the scene that's in the way, which you can cut first.
- You may name as the thief or the stranger someone who was in danger at the time. The stock words keep each scene true on its own, and an alibi is the teller's business.
- Rook can be locked in the powder store again after it has blown up.
- A manuscript in a folder that you can't write opens, and the game stops at the first save. The file is unharmed, but that change is lost.
- Words that you take away are printed just after the save. A game that's killed between the two, or whose output can't be written, doesn't print them.

## What's proved
`stet prove` proves these for every night. The proofs are about events and numbers, and stop where your line is read or those are turned into words.

- **Questions.** A question is raised only once and closes only once, and a scene closes exactly the open questions that its event answers. The tale's loose ends are exactly those that were raised and not answered afterward. No later scene contradicts a no, except that someone who broke a vow may still come to the rescue.
- **Refusals.** While the night goes on, an event with acceptable words is refused just when it breaks the rules in src/continuity.stet, and the reason is true. A line that's refused changes nothing and saves nothing.
- **Stokers.** A stoker hears a scene just when they were awake as it began. Their guesses depend only on their taste and the scenes that they heard, and their remarks cite no other scenes. An answer pays off only for a stoker who was wondering about the question and heard it closed, and never twice.
- **The night.** As each scene is told, the steam and the naps follow the numbers in NOTES.md, and a hearer's alertness moves by that scene's gain, within its range. Three parts of a gain follow them too: how much a stoker cares, what an answer pays for a given wait, and the cost of the hour. The night is won just if there's steam left after scene 24. Once play has begun, the last page shown is the account, unless the input or a save fails, or the game is stopped.
- **Revising.** Your own words make no difference to the questions, the stokers or the steam. When they aren't refused, `reword` changes only the words of its scene, `back` leaves just the earlier scenes, and `cut` leaves all the others, in order and with your words. If you take away words of yours, and no scene is left with the same ones, the page that gives back their scene's line is shown, unless the save fails or the game is stopped first.
- **Keeping.** A change is shown only after its save has reported success, and a save that reports failure stops the game. Nothing is saved if the manuscript is refused on opening, or if an option is wrong.

## What's only tested
`stet test --scripts` tries these on examples and on drawn nights.

- **Lines and words.** Tests check that your line is understood, that your words are tidied and limited, and that the scenes, gauges, lines given back, account and exit codes match what happened. They type in each suggested line, to see that it's accepted or refused as shown.
- **The stock words.** Tests check that no scene moves someone who's in danger, that no two people share a trap, and that a second betrayal is a different deed.
- **The stokers.** Patience, giving up and each scene's whole gain are compared with a plain model in src/model.tests, which also shows that a stoker does take up a question and is paid for its answer. Other tests check which answer they guess, that they say only what was in the words that they heard, and that their boasts and scores fit their guesses.
- **Revising.** A night that was revised or reopened is compared with the same scenes told straight through. That covers the stokers, the steam and all that's printed, and which cuts are refused.
- **The manuscript.** Tests check that a save really writes the file, that it reads back as the same night, and which lines are bad. They simulate kills, power cuts, a failing disk and two games at once, and a script kills a real game.
- **The balance.** Scripted tellers who drone, never answer or answer at once lose, and those who weave three questions win.

Some indexes, sums and assumptions are checked only as the game runs, such as that the scenes before a `back` can be told again. One that failed would stop the game with no account, and the proofs don't rule that out.

## The code
NOTES.md has the rules in detail, and the modules are in src/.

- **The rules.** `cast` and `crew` list the people. `plot` says what raises and answers a question, `tale` holds the events, and `continuity` states which may come next. `guess` and `listener` are a stoker's mind, `night` plays a turn, and `revision` carries out a `reword`, a `back` or a `cut`.
- **Reading and keeping.** `main` runs the game. `command` reads and spells a line, and `words` checks your own. `manuscript` turns a night into text and back, and `keeper` has the file.
- **The words.** `narrator` picks a scene's words from `prose` and `dangers`. `phrases` names questions and events, `talk` has the stokers' remarks, and `refusals` says why a line is refused. `screen` and `account` lay those out on a `page`.

A module's tests are beside it, and the other .tests files each have one subject, such as vows or keeping. `samples`, `tellers` and `transcripts` have their shared helpers. The spec functions, `continuity`, src/model.tests and the tests' own word lists say things a second time on purpose, so keep them apart from the code that they check.
