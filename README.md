# Who Crossed the Snow First

This is a detective puzzle that you play in a browser. You have one picture of a snowy square. Everyone who crossed it took the easiest way, and trodden snow is easier than fresh, so each bend in the tracks shows who was there before. Your job is to work out who went where, and in what order.

Nine written nights bring in a child called Pip, the brothers Otto and Felix, and a van that has since driven off. "More…" has 31 nights that a program invented. You can play them in any order, and your notes are kept in the browser.

## Running it

The game is HTML and SVG, written in Stet, whose pages are experimental. It has only been tried in Chromium, and serving it needs Node 22.15 or later.

    stet run --watch    # serves the game at http://127.0.0.1:8080
    stet test           # runs the tests
    stet prove          # proves the claims

## Solving a night

A new browser opens at night 1, when Ada and Bruno crossed.

1. Click the speech bubbles of Mrs Lin and Mrs Kowal. The notebook says "Ada set out from the Noodle Bar." and "Nobody set out from the Laundry."
2. Give each person two doors, in the picture or the notebook. Send Ada from the Noodle Bar to the Record Shop, and Bruno from the Metro to the Laundry.
3. Press "Walk it out". Your theory is replayed in glowing footprints, with marks where it differs from the tracks. The desk says "That evening would have left different tracks."
4. Press "Hint". It rings a bend, and says "The Noodle Bar–Record Shop trail came after the Metro–Laundry trail."
5. The notebook's rows go from earliest to latest, so drag Bruno above Ada, and walk it out again. The desk says "That's just how it happened.", and the stamp says "2 walks, 1 hint".

On later nights, a row's arrow turns its walk round, and its name trades trails with someone else. If there was a van, click the snow where it stood. You can walk out half a theory, and double-click to zoom. Press "Tape" and peg out a way to see what it would cost someone, or press "Measure it" to check a hint's figures.

## The rules

### Walkers

Each person crosses once, by the easiest way, and the replay obeys the same rules as the real evening.

- **Trodden snow** counts half, even if it's only part of a straight stretch.
- **Solid things** can't be walked through. They are the fountain, the kiosk and the van.
- **Walls.** Off a trail, nobody turns right against a wall. A trail along a wall is like any other, so it can be joined or left anywhere, even at somebody else's door. Passing a door isn't using it.
- **Shunned prints.** Pip shuns everyone's prints, and Otto shuns Felix's. They never turn in those prints, walk any part of a stretch along them, or are still in them a pace after leaving a door.
- **A hop** over shunned prints counts 20 paces. Going exactly over a bend in them is a hop, but passing their very end, as on a doorstep, is only a near miss.
- **A near miss** counts 20 paces too. It's a pass through the *outline* that lies about three paces round each place where shunned prints meet, end or bend, however slightly. A walker's own doors have no outlines. Each turn during a near miss counts it once more.

### Nights

- Each night has exactly one answer, which reasoning can reach. The picture shows where people walked and how many they were, but not who or which way. Shopkeepers never lie.
- A theory solves the night when everyone has both doors, each stretch has as many walkers as in the picture, and every remark holds.
- Each night has its own title, which gives nothing away, and an ending about who went where.

### Hints

A hint rings a bend, draws the way that wasn't taken as a dashed line, and explains what that proves.

- If the dashed way treads in shunned prints, the hint says so, and doesn't price that. It also says when its figures count hops or near misses.
- "Without the other trail" means that the snow which that walker broke is fresh again, even where others went on to follow it. Those others' prints are still shunned. A hint says so where it matters.
- A theory explains a hint if the notebook agrees with its words, and the replay of that trail turns inside its ring. Such a hint is given only once the theory explains them all.

### The tape

The tape prices a way just as a person does in the replay. So for any theory, it gives a replayed trail the figure that its walker paid, pegged from either end.

**Whose snow it measures**

- A person finds the trails of the rows above theirs that have both doors, as the replay would lay them. The doors at a way's two ends count as their own.
- Nobody finds no trails, and may turn against a wall. As Nobody, click a leg's label to suppose that it was already trodden.
- Unticking a trail takes it out as a hint does, and unticking the van removes only the obstacle. A tick goes with the person's name, whoever is measuring.

**Where a peg goes**

- A click within half a pace of a corner of a solid thing, an outline or a drawn trail pegs the nearest such corner, unless it's on a peg's ring whose middle is nearer.
- Any other click within half a pace of a ticked trail that the person doesn't shun pegs the middle of the nearest such trail. Failing that, one within a pace of a track in the picture pegs the track's middle.
- The arrows move the newest peg half a pace, or as far as the wall.

**What it reads**

- A leg that a walker couldn't take has a reason and no figure, and so do both legs at a turn that they couldn't make. Such a way has no total. If a turn is both in shunned prints and against a wall, the prints are the reason given.
- An extra peg on a straight stretch changes no total, and a peg counts as on it within a twenty-fifth of a pace. Walkers do make bends as slight as that, so the tape makes them too, pegged or not, where that gets a stretch clear of something or makes it the easiest way between its ends.
- If two pegs could each be the same bend, it's the one at a walker's turning place, or else the one that's farther off the line. On a way that nobody walked, that choice can move the total.

**Comparing two ways**

- The tape's way is compared with the straight way, or with one that you've kept, even if their ends differ. They tie if their figures match, to the tenth that's shown.
- A kept way is measured afresh, with its own doors. It has no labels, and for Nobody it keeps the legs that were supposed trodden.

**Checking a hint**

- "Measure it" takes out the tape with everything ticked, keeps the dashed way, and pegs the ringed trail at its doors and bends. With the answer in the notebook, that press and one untick give all of the hint's figures.
- It measures as the person whom the hint names, who is Pip or Otto. If it names nobody, that's the earliest row with the trail's two doors, either way round. Failing that, it's Nobody.
- "Untick to check" goes beside the van's box, or beside the first box whose trail has the other trail's two doors, and is Felix's if the hint says so. It follows the notebook, and stays until "Start again" or until the tape is put away.

**What it never does**

- It gives nothing away. What it shows comes only from the picture, the notebook and a hint that's showing. Neither a kept dashed way nor the pegs of "Measure it" tell which way a trail was walked.
- It never changes the theory, and measuring is neither a walk nor a hint. Putting the tape away, or changing night, forgets the pegs, the kept way, the ticks and who was measuring.

### Clicks

Clicks and presses take effect in the order that they were made, however quickly. A click on the snow takes a moment to show, but counts before whatever comes next, on the night and with the tool that it was made for. A double click, a drag or a pinch changes only the view.

## What's proved

These hold for every input, on calls that return. It isn't proved that the code never panics, or that its loops end.

- **Walkers.** The picture and the replay come from one function, in which each person crosses once, after just those who are ahead of them. A trail joins its walker's two doors, is the same whichever way it's walked, and is at least as easy as every way that turns only at a listed set of places. It never turns in prints that are listed as shunned, and only Pip, or Otto after Felix, has any. An allowed step counts half for the parts that are found to be trodden, in full for the rest, and 20 paces for each hop or near miss that's found.
- **Verdicts.** A finished theory is played as it's written, and solves the night just when the rule above says. It's said to be unfinished, to leave different tracks, or to go against a shopkeeper, only when that's so. When trails are cut into stretches to compare them, none is made up, listed twice, or lost unless it's under a tenth of a pace. A remark holds just when its meaning is true, though only a reader can check that `Fact.meaning` matches the English.
- **Hints.** If the night has any hints, you get one, and while any is found to be unexplained, you get only those. The ring is where the trail turns by 15° or more and the dashed way doesn't. The dashed way is the one that the walker would choose without the bend's cause. The figures are the efforts of those two ways, and the bend loses without its cause and wins with it.
- **The tape's totals.** A person finds the replay's trails for the rows above theirs, less just those that are unticked. Their total is the replay's own sum for a way through the pegs, which skips only pegs within a twenty-fifth of a pace of a straight line, and turns nowhere else but as near to that line. There's a total exactly when each step and turn of that way is allowed.
- **Pegs.** A click on the snow near a listed corner, or else near a ticked trail, is pegged as the rules say. The arrows move a peg exactly half a pace where there's room, and never out of the square.
- **"Measure it."** It picks the walker who swerved, or else someone whose row has the trail's doors, and Nobody just when no row has. It marks the van's box just when the hint is about the van and one is parked, and a person's box only if their trail has the other trail's doors. Two hints that read alike get the same walker and the same box, and the order of the pegs doesn't depend on which way a trail was walked.
- **The notebook.** Nobody has the same door at both ends. Choosing a door from a list changes no other door, and clicking one loses no other unless it starts that walk over. Reordering loses nobody and changes no doors.

## What's only tested

Everything else is only tested. Many of the tests compare the game with a plain model of the rules, in site/src/rules/model.tests, which calls none of the game's code.

- **Each night's single answer** is checked on all 40 nights, by a solver that sees only what the player sees. So are the titles, the endings and the shopkeepers' own words, though a new remark still needs a person to read it.
- **The geometry** beneath the proofs is tested against the model. That covers lengths and angles, listing turning places, corners and prints, finding the trodden parts of a step, spotting hops and near misses, and keeping out of solid things and shunned prints.
- **Every hint** is read back for its words, its figures and its conclusion. Taking a cause out of the snow, and telling whether a theory explains a hint, are only tested.
- **The tape** is only tested to give a replayed trail the figure that its walker paid, and to ignore an extra peg. The same goes for its slight bends, its labels and reasons, and Nobody's figures.
- **The page** is only tested: how it takes clicks, saves notes, and shows tracks, marks and answers.
- **That a trail is the easiest of all ways** is tested to within a fraction of a pace, and isn't always so. Walkers turn only at listed places. Pip and Otto also search finer ones, and each way that's found there is checked on every call to be easier.

**The largest miss that's known is 4.9 paces,** and it's in a wrong theory for night 9. Park the van at 22 across, 6 down, and enter these rows:

    Bruno: Record Shop to Metro
    Celeste: Pharmacy to Record Shop
    Ada: Pharmacy to Metro
    Felix: Pharmacy to Record Shop
    Otto: Record Shop to Pharmacy
    Pip: Pharmacy to Record Shop

Pip pays 56.9, but could squeeze between two trails by turning at 24.12, 1.12 and 28.62, 5.62.

## The code

| Where | What's there |
|-|-|
| site/src/rules | The rules, with no vars or views |
| site/src/state | What the page remembers |
| site/src/scene | The picture and the marks on it. snow_clicks.stet keeps clicks in order |
| site/src/desk | The notebook and the tools |
| src/fill_shoebox.stet | Invents nights 10 to 40. Running it again may replace them, so do that only if a change makes them unfair |

In site/src/rules, read each row's files from left to right. The first row is the place to start.

| To learn | Read |
|-|-|
| What a step costs | geometry, town, efforts, outlines, ground |
| Which way someone walks | finer_places, turning_places, threading, easiest, walking |
| How an evening is played and judged | evening, cutting, tracks, theory, verdict |
| Where hints come from | clues, mentions, hints |
| What the tape reads | supposing, pegs, slight_bends, stretches, walkable, pricing |
| Where its pegs go, and "Measure it" | peg_placement, checking |
| How nights are made | facts, solver, fairness, night, stories, inventor, calendar |

Tests sit beside the code that they check, and share their steps in site/src/helpers.tests and their inputs in site/src/rules/samples.tests. The spec functions and the model repeat the rules on purpose, so never merge them with the code that they check.

The page uses Stet's look, icons, sortable, zoomable, dialog, menus and tooltips. It leaves out data_table, since the theory is a list to drag and not a table to sort; toasts, since a verdict has to stay beside the picture that it's about; tabs, since the theory and the remarks are read together; combobox, since the tape's few people and ticks fit a plain list and boxes; and shortcuts, since there are only three commands.
