# Keep the Stokers Awake

A storytelling game for the terminal. Tell a serial of 24 scenes to four stokers, so that they keep shoveling until dawn. Each line that you type is an event that raises a question, answers some, or keeps one warm. The stokers guess aloud, give up on what's left too long, and nod off. At the end you get your tale, a chart of who leaned in or slept, and your loose ends.

    stet build
    tmp/main                    # a random night
    tmp/main --seed 1           # the same stokers' favorites each time
    tmp/main --keep tale.txt    # keep the night in a file, or carry it on

In the game, `help` lists the events, `questions` shows which answers can be told now and each stoker's guess and patience, `cast` lists the people, and `quit` ends the night. Here's a red herring:

    printf 'theft vera\nclue rook\narrest moss vera\n' | tmp/main --seed 1

Its third scene begins:

        Under Moss's floorboards the constables found Vera's sapphire. Moss
        confessed, and was sentenced to hang.

    - Dolly: "NO! After the clue against Rook?"
    - Olaf: "Well. I've been wrong before."
    - Kwame: "OF COURSE! I read too much into the clue against Rook!"

Keep about three questions open, give each stoker one about their favorite, and let each ripen for a few scenes. That reaches dawn. To get there with nobody napping, you have to watch the gauges.

## Your own manuscript
Add a colon and up to 1,000 characters to tell an event in your own words, as in `theft vera: The safe stood open!` The game doesn't read your words. The stokers react as they would to the stock ones, and the rules about wording bind only those.

These take no time:
- `tale` prints the tale so far.
- `reword N: WORDS` gives scene N new words, and `reword N` gives it the stock ones.
- `back` takes back the last scene, and `back N` takes back scene N and all after it.
- `cut N` takes out just scene N. The later ones move up and keep your words, and the questions are numbered afresh.

`reword`, `back` and `cut` print any words of yours that they take away, in a line that you can type back in, as in `Was 1: stall: Fog came in.`

A cut is refused if a later scene needs that one, as an arrest needs its theft, or if the steam would run out before your last scene. The game names the scene that's in the way, which you can cut first. If a cut leaves the night over, you can still revise it, and `quit` prints the account.

With `--keep FILE`, each change is in FILE before you see it. Use the option again to carry on, or to revise a night that's over. You can edit the file between games:

    night 1
    theft vera: The safe stood open!
    clue rook

A bad line is reported with its number, and the file is left alone. If the file changes while a game has it open, that game stops rather than save over it.

## Limits
- A cut is refused if the other scenes can't all be told without that one.
- You may name as the thief or the stranger someone who was in danger at the time. The stock words keep each scene true on its own, and an alibi is the teller's business.
- A manuscript in a folder that you can't write opens, and the game stops at the first save. The file is unharmed, but that change is lost.
- Words that you take away are printed just after the save. A game that's killed between the two, or whose output can't be written, doesn't print them.

## What's proved
The proofs are about events and numbers, and stop where those are turned into words. That your line is understood and carried out, and that the screen matches what happened, are only tested.

The rules for steam, alertness and sleep are proved for each scene as it's told. That `back`, `cut` or reopening leaves those just as a straight telling would is only tested.

**Questions**
- Each question has just one event that can raise it. It's raised only once, and closes only once. "Will A marry B?" and "Will B marry A?" are never both asked.
- A scene closes exactly the open questions that its event answers. A mystery is answered only by naming the culprit in that mystery. Any other question gets a yes just when the thing asked about happens, and a no just when a death or a choice rules it out.
- No later scene contradicts a no, except that someone who broke a vow may still come to the rescue.
- The tale's list of loose ends has exactly the questions that were raised and not answered afterward, each once. Only a mystery can stay open about someone who's dead, and no courtship stays open for someone who has married.

**Refusals**
- An event is refused just when it breaks the rules in src/continuity.stet, which cover the dead, the endangered, the married and what was asked already. Any other is added to the end of the tale, unless the night is over or its words are refused. The reason for a refusal is always true.
- A line that's refused, or isn't read as an event, a `reword`, a `back` or a `cut`, changes nothing and saves nothing.
- An event that answers an open question is never refused as asked already, except for a revenge whose only answer would be to break a vow.

**Stokers**
- A stoker hears a scene just when they were awake as it began.
- A guess depends only on the stoker's taste and the scenes that they heard, and any reason for it is one of those scenes. In a mystery, they never suspect someone whose death they heard.
- A stoker's remarks draw only on scenes that they heard, and on questions that they heard asked or answered. What they predict is their own guess. They ask about a trap or a hanging in the words that name its avenger or its theft only if they heard the revenge or the arrest.
- A stoker starts wondering about a question only on hearing it raised, or a reminder of it. They take it as settled only on hearing an event that answers it, so an answer that they slept through doesn't settle it for them.
- An answer pays off for a stoker, by making them more alert, only if they were wondering about the question and heard the scene that closed it. It pays only in that scene, and never twice.

**The night**
- Steam starts at 8, and changes by the number of stokers awake, less three, within 0 to 8. The night is over just at scene 24 or with no steam, and no scene is added after that unless you go back or cut one. It's won just if there's steam left after scene 24.
- Once play has begun, the last page shown is the account of the night, unless the input couldn't be read, a save failed or the game was stopped, as by Ctrl-C.
- Alertness starts at 12, and stays within 0 to 20. A scene that's heard moves it by that scene's gain, which is what the scene gives less what it costs. At 0 a stoker sleeps for three scenes, and wakes at 8. A twist wakes every sleeper, and nothing else cuts a nap short.
- Three parts of a gain follow NOTES.md: how much a stoker cares about a question, what an answer pays, and the cost that grows as the night wears on. The rest is only tested: how long a stoker has waited, when they give up, the costs of giving up, too many questions or boredom, and the sum.

**Revising and keeping**
- Your own words make no difference to what a scene does to the questions, the stokers or the steam.
- `reword` changes the words of that one scene, and nothing else.
- `back` leaves the same night number and just the earlier scenes, each with your words. The night is never over afterward.
- A `cut` that isn't refused leaves the same night number and all the other scenes, in order and each with your words. Once it's saved, the game goes on, even if the night is over.
- If a line takes away words of yours, and no scene is left with the same ones, it shows the `Was`, `Took back` or `Cut` page for their scene as it stood, unless the save fails or the game is stopped first. That the page has your words on it is only tested.
- If a cut is refused because a later scene needs that one, the later scene really would break the rules without it, and the reason given is true.
- With `--keep`, a scene, a `reword`, a `back` or a `cut` is shown only after its save has reported success, and a save that reports failure stops the game. That a save really writes the file, or else reports failure, is only tested.
- Nothing is saved if the manuscript was refused on opening, or if the game exits 2 for a bad option or the wrong `--seed`.

## What's only tested
- That after going back, cutting, rewording or reopening, the stokers and all that's printed are as if the scenes had been told straight through. Drawn sittings are compared with straight ones.
- That a cut is refused for lack of steam only if it would run out early, and that a refusal names the first scene in the way. Every scene of drawn nights is cut, and compared with telling the others straight through.
- What `reword`, `back` and `cut` print of the scenes that they change. Drawn sittings check each line.
- That your words show only in their own scene, and how they're tidied and limited.
- What a save puts in the file, that it reads back as the same night, and which lines are bad.
- That the manuscript survives a kill, a power cut or a failing disk, and that two games don't erase each other's scenes. These are simulated, and a script kills a real game.
- That what a stoker says was in the stock words of the scenes that they heard. Remarks on drawn nights are checked against those words, and reminders or answers that sound the same have to lead to the same remarks.
- That a stoker does take up each question that they hear, and is paid for its answer. The proofs say only when they can't be.
- That a guess which was said aloud stands until its stoker gives another or gives up, that nobody boasts of one that they kept to themselves, and that every twist is shouted.
- Reading your lines, and all the printed words: that the scenes, gauges, tale, chart, advice, words at dawn and loose ends on the screen match what happened.
- That no stock scene moves someone who's in danger, or tells of their danger in passing. Each wording is checked against a list of places, deeds and dangers.
- That no two people share a trap. Every scene about one is tried, for each victim and each avenger.
- That two betrayals of one person by another are different deeds. Each pair of wordings is tried, in and out of danger.
- That each suggested line is read as an event that answers its question, and is never the revenge that's excepted above. Every suggestion for every question is tried.
- That a line under "To answer:" is accepted, and one under "Not now:" is refused for the reason shown. On drawn nights, each one is typed in. Neither is shown once the night is over.
- Each scene's gain, and patience, including that a second betrayal renews nobody's. Whole nights are compared, scene by scene, with a plain model of NOTES.md in src/model.tests.
- Which guesses the account scores, and how. On drawn nights, each tally is compared with what `questions` showed before each answer.
- Why the account says that a stoker leaned in or nodded off. The same model gives each reason.
- Which answer a stoker guesses, and which reason a refusal gives when several are true. These have only examples.
- The exit codes.
- The balance. Scripted tellers who drone, never answer or answer at once lose, and those who weave three questions win.

## What's checked at run time
Indexes and arithmetic that aren't proved safe, and a few assumptions, such as that a rescue always ends a danger, or that the scenes before a `back` or a `cut` can be told again. One that failed would stop the game with no account. The proofs don't rule that out.

## The code
In src/, `plot` says what raises and answers a question, `tale` holds the events, `continuity` states which may come next, `guess` and `listener` are a stoker's mind, and `night` plays a turn or revises one. `command` reads a line, and `words` checks your own. `manuscript` turns a night into text and back, and `keeper` has the file. `prose`, `talk`, `screen` and `account` write the words, and `talk` also remembers which guesses were spoken. NOTES.md has the rules in detail.
