# Keep the Stokers Awake

A storytelling game for the terminal. Tell a serial of 24 scenes to four stokers, so that they keep shoveling until dawn. Each line that you type is an event that raises a question, answers some, or keeps one warm. The stokers guess aloud, give up on what's left too long, and nod off. At the end you get your tale, a chart of who leaned in or slept, and your loose ends.

    stet build
    tmp/main             # a random night
    tmp/main --seed 1    # the same stokers' favorites each time

In the game, `help` lists the events, `questions` shows each stoker's guess and patience, `cast` lists the people, and `quit` ends the night. Here's a red herring:

    printf 'theft vera\nclue rook\narrest moss vera\n' | tmp/main --seed 1

Its third scene begins:

        Under Moss's floorboards the constables found Vera's sapphire. Moss
        confessed, and was sentenced to hang.

    - Dolly: "NO! After the clue against Rook?"
    - Olaf: "Well. I've been wrong before."
    - Kwame: "OF COURSE! I read too much into the clue against Rook!"

Keep about three questions open, give each stoker one about their favorite, and let each ripen for a few scenes. That reaches dawn. To get there with nobody napping, you have to watch the gauges.

## What's proved
- A scene closes exactly the open questions that its event answers. A mystery is answered only by naming the culprit in that mystery. Any other question gets a yes just when the thing asked about happens, and a no only from a death or a choice by one of those concerned.
- A question is raised only once, and closes only once. A stoker's payoff for it comes only in the scene that closed it, and never twice.
- An event that answers an open question is never refused as asked already, except for a revenge that would only break a vow. The game doesn't suggest that one.
- A stoker hears a scene just when they were awake as it began. A guess depends only on their taste and the scenes that they heard. The reason that it cites is one of those scenes, and it never names someone whose death they heard.
- The tale's list of loose ends has exactly the questions that were raised and not answered afterward, each once.
- An event that's refused changes nothing, and any other is added to the end of the tale.

## What's only tested
- Reading your lines, and all the printed words: that the tale, the chart and the loose ends on the screen match what happened.
- That each suggested line is read as an event that answers its question.
- That a second betrayal tells no stoker of the grudge, and renews nobody's patience for it.
- Which other events are refused, and that a suitor or an avenger who was answered with a no can't succeed later.
- Alertness, the size of a payoff, patience, sleep and steam.
- The balance. Scripted tellers who drone, never answer or answer at once lose, and those who weave three questions win.

Indexes and arithmetic that aren't proved safe are checked at run time.

## The code
In src/, `plot` says what raises and answers a question, `tale` holds the events, `guess` and `listener` are a stoker's mind, and `night` plays a turn. `command` reads a line. `prose`, `talk`, `screen` and `account` write the words. NOTES.md has the rules in detail.
