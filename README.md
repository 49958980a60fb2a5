# Who Crossed the Snow First

A detective puzzle, in HTML and SVG. You have one picture of a snowy square. Everyone who crossed it took the easiest way, and trodden snow is easier than fresh, so each bend in the tracks shows who was there before. Work out who went where, and in what order.

It's written in Stet, whose pages are experimental, and has only been tried in Chromium.

    stet run --watch    # serves it at http://127.0.0.1:8080, and needs Node 22.15 or later
    stet test
    stet prove

## Playing

- **Ask** the shopkeepers who have speech bubbles. Their remarks go in the notebook.
- **Give each person two doors,** in the picture or the notebook, and drag the rows into order. A row's arrow turns the walk round, and its name trades trails with someone else. If there was a van, click the snow where it stood.
- **Tape** measures a detour. Click a leg's label to suppose that it was already trodden.
- **Walk it out** replays your theory, or half of one, in glowing footprints, and marks where it differs from the tracks.
- **Hint** rings a bend, draws the way that wasn't taken, and says what that proves.

Nine written nights bring in a child, two brothers and the van. "More…" has 31 that a program invented. They can be played in any order, and your notes are kept in the browser.

## The rules that it keeps

1. **Walkers follow their habits.** Each crosses once, by the easiest way. A trodden pace counts half. Pip shuns everyone's prints, and Otto shuns Felix's: they never walk along them, and count 20 paces for each hop over them and each pass within about three paces of a place where they bend, meet or end. Nobody walks through the fountain, the kiosk or the van.
   - A trail along a wall is like any other. It can be joined or left anywhere, even at somebody else's door, and passing a door isn't using it. Off a trail, nobody turns right against a wall.
   - A straight stretch that's partly on a trail counts half for that part. One that's partly along shunned prints isn't allowed, and nor is one that's still in them a pace after leaving a door.
   - A near miss counts twice for someone who turns during it. Passing exactly over the place where shunned prints bend or end, as on a doorstep, is a near miss and not a hop as well.
2. **The replay obeys the same rules as the real evening.**
3. **Each night has exactly one answer, which reasoning can reach.** The picture shows where people walked and how many they were, but not who or which way. Shopkeepers never lie.
4. **A hint points to a bend, and explains what it proves.** If its dashed way treads in shunned prints, it says so, and doesn't price that.
   - "Without the other trail" means that the snow which that walker broke is fresh again, even where others went on to follow it. Those others' prints are still shunned.

## What's proved

These hold for every input, on calls that return. It isn't proved that the code never panics, or that its loops end.

- **Rule 1.** Among the ways through a given list of turning places, the search finds one that no other beats. A step's effort is its length, with the trodden parts halved, plus its hops. A trail starts and ends at its walker's doors. Listing the turning places, turning the search's answer into points, and the geometry that says how much of a step is trodden, and whether it's barred or a hop, are only tested.
- **Rule 2.** The picture and the replay come from one function, in which each person crosses once, after just those who are ahead of them. A theory is judged solved exactly when everyone has two doors, each compared stretch has as many walkers as in the picture, and every remark holds. Cutting the trails into stretches, and what each kind of remark means, are only tested.
- **Rule 4.** Whatever the theory, there's a hint if the night has any clues, and it's one of them. Each clue is at a corner where its trail turns by 15° or more, and where the dashed way has no corner. Its figures have the bend losing without its cause and winning with it. That those figures are right, and the wording, are only tested.
- In the notebook, nobody has the same door at both ends, setting a door changes no other row, and reordering loses nobody and changes no doors.

## What's only tested

- **Rule 3, on all 40 nights.** A solver that sees only what the player sees tries every order, pair of doors and parking place, and finds just one evening that suits the remarks. The hints' conclusions and the remarks reach that evening with no replaying. The solver is itself compared with brute force on two squares of four doors, one of which has three on a wall.
- **Rule 4, on all 40 nights.** Each has clues, and each conclusion is true of every evening that would leave that picture. A plain model of the rules agrees on which dashed ways tread in shunned prints.
- **Rule 1.** Walkers turn only at whole paces along a trail and at a few other places, so "easiest" is rounded. On random evenings, nobody walks through anything or along shunned prints, and a trail doesn't show its direction.
  - **On all 40 real evenings,** letting them also turn at any whole pace of the open square saves nobody a quarter of a pace.
  - **In replays of wrong theories,** the model may turn there and at every quarter of a pace of a trail. That saves nobody a quarter of a pace, or a third if they have prints to shun. The tests try 160 drawn theories, and every pair of walks along a wall.
  - **There are rare exceptions,** when Pip is hemmed in by several trails. One run of 10,000 drawn theories had five. Three were under a pace, and one was 3.7 paces. In the last, aiming exactly over a bend would have saved her a hop, which is 20.
- **The page.** Tests read back the tracks, footprints, tape, hints and notebook, and try interrupted walks, two tabs, damaged saves, a phone's width and random clicking. Nothing checks that a shopkeeper's own words agree with the fact that's printed above them.

## The code

| | |
|-|-|
| site/src/rules | The rules, with no vars or views. Start at ground.stet, evening.stet and clues.stet |
| site/src/state | What the page remembers |
| site/src/scene | The picture, and the marks on it |
| site/src/desk | The notebook and the tools |
| src/fill_shoebox.stet | Invents nights 10 to 40. Running it again may replace them, so do that only if a change makes them unfair |

It uses Stet's look, icons, sortable, zoomable, dialog, menus and tooltips. It leaves out data_table, since the theory is a list to drag and not a table to sort; toasts, since a verdict has to stay beside the picture that it's about; tabs, since the theory and the remarks are read together; and shortcuts, since there are only three commands.
