# Who Crossed the Snow First

A detective puzzle, in HTML and SVG. You have one picture of a snowy square. Everyone who crossed it took the easiest way, and trodden snow is easier than fresh, so each bend in the tracks shows who was there before. Work out who went where, and in what order.

It's written in Stet, whose pages are experimental, and has only been tried in Chromium.

    stet run --watch    # serves it at http://127.0.0.1:8080, and needs Node 22.15 or later
    stet test
    stet prove

## Playing

- **Ask** the shopkeepers who have speech bubbles. Their remarks go in the notebook.
- **Give each person two doors,** in the picture or the notebook, and drag the rows into order. A row's arrow turns the walk round, and its name trades trails with someone else. If there was a van, click the snow where it stood. A double click zooms, so a click on the snow takes a moment to show.
- **Tape** measures a way as any of tonight's people, over the snow that your theory gives them, and compares it with the straight way or one that you've kept. As Nobody, click a leg's label to suppose that it was already trodden.
- **Walk it out** replays your theory, or half of one, in glowing footprints, and marks where it differs from the tracks.
- **Hint** rings a bend, draws the way that wasn't taken, and says what that proves. **Measure it** lays the tape along that trail, ready to check the hint's figures.

Nine written nights bring in a child, two brothers and the van. "More…" has 31 that a program invented. They can be played in any order, and your notes are kept in the browser.

## The rules that it keeps

1. **Walkers follow their habits.** Each crosses once, by the easiest way. A trodden pace counts half. Pip shuns everyone's prints, and Otto shuns Felix's: they never walk along them, and count 20 paces for each hop over them and each pass within about three paces of a place where they bend, meet or end, but for their own doors. Nobody walks through the fountain, the kiosk or the van.
   - A trail along a wall is like any other. It can be joined or left anywhere, even at somebody else's door, and passing a door isn't using it. Off a trail, nobody turns right against a wall.
   - A straight stretch that's partly on a trail counts half for that part. One that's partly along shunned prints isn't allowed, and nor is one that's still in them a pace after leaving a door.
   - Any bend makes a near miss, however slight, and each turn during a near miss counts it once more. Going exactly over a bend in shunned prints is a hop too, but passing their very end, as on a doorstep, is only a near miss.
2. **The replay obeys the same rules as the real evening.**
3. **Each night has exactly one answer, which reasoning can reach.** The picture shows where people walked and how many they were, but not who or which way. Shopkeepers never lie.
4. **A hint points to a bend, and explains what it proves.** If its dashed way treads in shunned prints, it says so, and doesn't price that.
   - "Without the other trail" means that the snow which that walker broke is fresh again, even where others went on to follow it. Those others' prints are still shunned. A hint says so where it matters, and says when its figures count hops or near misses.
   - A theory explains a hint if the notebook agrees with its words, and the replay of that trail turns inside its ring. Such a hint is given only once the theory explains them all.
5. **The tape prices a way just as that person does in the replay.** With the answer in the notebook, it can give every figure of every hint.
   - A person finds the trails of the rows above theirs that have both doors, as the replay would lay them. Unticking one takes it out as a hint does, and unticking the van removes only the obstacle. A tick goes with the person's name, whoever is measuring.
   - The doors at a way's two ends count as the walker's own. Each of two ways has its own, and they're compared even if their ends differ. A kept way is measured afresh too. It has no labels, and for Nobody it keeps the legs that were supposed trodden.
   - A leg through something solid or along shunned prints has a reason and no figure, and so do both legs at a turn in shunned prints. For a person, so do both legs at a turn right against a wall, unless the snow is trodden there. If it's in shunned prints too, that's the reason given. Such a way has no total. Two ways tie if their figures match, to the tenth that's shown.
   - For any theory, the tape gives a replayed trail the figure that its walker paid, pegged from either end.
   - An extra peg on a straight stretch changes no total. A peg counts as on it within a twenty-fifth of a pace. Walkers do make bends as slight as that, so the tape makes them too, pegged or not: where that gets a stretch clear of something, or makes it the easiest way between its ends.
   - If two pegs could each be the same bend, it's the one at a walker's turning place, or else the one that's farther off the line. On a way that nobody walked, that choice can move the total.
   - A click within half a pace of a corner of a solid thing, an outline or a drawn trail pegs the nearest such corner, unless it's on a peg's ring whose middle is nearer. The arrows move the newest peg half a pace, or as far as the wall.
   - Any other click within half a pace of a ticked trail that the person doesn't shun pegs the middle of the nearest such trail. Failing that, one within a pace of a track in the picture pegs the track's middle.
   - "Measure it" takes out the tape with everything ticked, keeps the dashed way, and pegs the ringed trail at its doors and bends. With the answer in the notebook, that press and one untick give all of the hint's figures.
   - It measures as the person whom the hint names, who is Pip or Otto. If it names nobody, that's whoever has the trail's two doors in the notebook, either way round, and the earliest if there are several. Failing that, it's Nobody. It never knows who really walked.
   - "Untick to check" goes beside the van's box, or beside the first box whose trail has the other trail's two doors, and is Felix's if the hint says so. It follows the notebook, and stays until "Start again" or until the tape is put away.
6. **The tape gives nothing away, and changes nothing.** What it shows comes only from the picture, the notebook and a hint that's showing, and neither a kept dashed way nor the pegs of "Measure it" tell which way the trail was walked. Measuring never changes the theory, and is neither a walk nor a hint. Putting the tape away, or changing night, forgets the pegs, the kept way, the ticks and who was measuring.
7. **Each night has its own title, which gives nothing away,** and an ending about who went where.
8. **Clicks and presses take effect in the order that they were made,** however quickly. A click on the snow counts before whatever comes next, on the night and with the tool that it was made for. A double click, a drag or a pinch changes only the view.

## What's proved

These hold for every input, on calls that return. It isn't proved that the code never panics, or that its loops end. The proofs are about the rules, so how the page takes clicks and shows the answers is only tested. So is the geometry beneath them: lengths, angles, and whether a point is on a line. Rules 3, 7 and 8 aren't proved at all.

- **Rule 1.** A trail joins its walker's two doors, and is at least as easy as every way that turns only at a listed set of places. **It isn't proved to be the easiest of all ways.**
  - Pip and Otto also search a finer set of places, to thread between outlines. That search is only tested, but each way that it finds is checked to be easier.
  - Over the same snow, a trail is the same whichever way it's walked. It never turns in prints that are listed as shunned, and only Pip, or Otto after Felix, has any.
  - A straight step that's allowed counts half for the parts that are found to be trodden, in full for the rest, and 20 paces for each hop or near miss. A step that lies wholly on one listed stretch of trodden snow counts half, and one that only crosses trails counts in full.
  - Only tested: listing the turning places and the trodden and shunned prints; finding the trodden parts of any other step; spotting a hop or a near miss; and that nobody walks through something solid or along shunned prints.
- **Rule 2.** The picture and the replay come from one function, in which each person crosses once, after just those who are ahead of them. A finished theory is played as it's written.
  - A theory is solved exactly when everyone has both doors, each stretch has as many walkers as in the picture, and every remark holds. It's said to be unfinished, to leave different tracks, or to go against a shopkeeper, only when that's so.
  - To compare them, trails are cut into stretches wherever one of them turns or ends. No stretch is made up or listed twice, and none is lost unless it's under a tenth of a pace. Its walkers are counted from the trails that cover it, and compared with a track that covers it, or with nobody if none does.
  - For any theory that the notebook accepts, a remark holds just when its sentence is true. `Fact.meaning` in facts.stet sets each sentence beside what it means, and only a reader can check that English.
  - Only tested: whether half a theory is said to fit so far, which stretches are marked red or dashed, and that nobody is counted twice on a stretch.
- **Rule 4.** If the night has any hints, you get one of them, whatever your theory. Its ring is where the trail turns by 15° or more, and where the dashed way doesn't turn.
  - The dashed way joins the same doors, and is the way that the walker would choose without the bend's cause. The figures are the efforts of those two ways. The bend loses without its cause, and wins with it.
  - While any hint is found to be unexplained, you only get such hints. Telling whether a theory explains a hint is only tested.
  - Only tested: taking the cause out of the snow, a hint's words, and that its conclusion follows.
- **Rule 5.** A person finds the replay's trails for the rows above theirs that have both doors, less just those that are unticked. Their snow comes from the function that the replay uses, with the doors at the way's ends as their own.
  - For a person, the tape passes over some pegs that are within a twenty-fifth of a pace of a straight line, and gives the replay's own sum for a way through the rest, which turns nowhere else but as near to those lines. There's a total exactly when each step of that way is allowed, and it doesn't turn in shunned prints, or against a wall off a trail. A step has as many marks as it has hops and near misses.
  - **It isn't proved that the tape gives a replayed trail the figure that its walker paid.** Nor is it proved that an extra peg changes no total. Both are tested.
  - A click on the snow within half a pace of a listed corner pegs the nearest. Any other that's within half a pace of a ticked trail that the person doesn't shun pegs the middle of the nearest such trail. The arrows move a peg exactly half a pace where there's room, and never out of the square.
  - For a hint about a swerve, "Measure it" picks the walker who swerved. For any other, it picks someone whose row has the trail's two doors, and Nobody just when no row has. It marks the van's box just when the hint is about the van and one is parked, and a person's box only if their trail has the other trail's doors.
  - Only tested: which pegs are passed over, which slight bends are made, the legs' labels, Nobody's figures, which reason is given, which way is called easier, where marks go, listing the corners, and clicks on a ring. For "Measure it": laying out the tape, choosing among several rows, and that a person's box is marked when there is one.
- **Rule 6.** A kept dashed way and the pegs of "Measure it" are put in the same order whichever way the trail was walked. Two hints of the same kind about the same doors get the same walker and the same box, whoever really walked and whichever way, unless they're about different people's swerves. The rest of the rule is only tested.
- **The notebook.** Nobody has the same door at both ends. Choosing a door from a list changes no other door, and clicking one loses no other unless it starts that walk over. Reordering loses nobody and changes no doors.

## What's only tested

"The model" is a plain version of the rules, in site/src/rules/model.tests. It has its own geometry, obstacles, corners, hops and near misses, and calls none of the game's code.

- **Rule 3, on all 40 nights.** A solver that sees only what the player sees tries every order, pair of doors and parking place, and finds just one evening that suits the remarks. The hints' conclusions and the remarks reach that evening with no replaying. The solver is itself compared with brute force on two squares of four doors, one of which has three on a wall.
  - **Shopkeepers' own words** are read by a small reader that isn't shown the fact, and have to come to just that fact. It goes by names, denials and a list of phrases, so a new remark still needs a person to read it.
- **Rule 4, on all 40 nights.** Each has clues, and each conclusion is true of every evening that would leave that picture. All 170 hints are read back. The model works out each printed figure, assuming only what the hint says, and agrees on which dashed ways tread in shunned prints, that each is the easiest without its cause, and that each ring is on the kind of bend that its hint says.
  - **With any two people traded,** and up to one other slip, each hint that the notebook disputes is on offer, and none that it explains.
- **Rule 2, on all 40 nights.** The answer is judged solved, and isn't once any one person is turned round, moved by a place or left without a door. In 400 drawn replays, the walkers are counted again at each half pace that's clear of a fork or a crossing.
- **Rule 1.** Walkers turn only at whole paces along a trail and at a few other places, so "easiest" is rounded. On random evenings, nobody walks through anything or along shunned prints, and a trail doesn't show its direction.
  - **On the real evenings and 1,000 drawn theories,** the model finds the same corners, and the same effort to a tenth of a pace for the steps that were walked and for others drawn at random. Under a tenth of those steps are left out, because they or the shunned trails come within a hair of other prints, or they skirt a near miss.
  - **On all 40 real evenings,** letting them also turn at any whole pace of the open square saves nobody a quarter of a pace.
  - **In replays of wrong theories,** the model may turn there and at every quarter of a pace of a trail. That saves nobody a quarter of a pace, or a third if they have prints to shun. The tests try 160 drawn theories, and every pair of walks along a wall.
  - **Where outlines crowd them,** Pip and Otto miss by no more than half a pace. The tests try over 100 trails that bend by a door, and ten hard theories.
  - **The largest miss that's known is 4.9 paces.** A search outside the tests tried 250,000 drawn theories for the nights with Pip or Otto, with turns anywhere in the snow. It found seven misses of over a pace. The worst is on night 9, with the van at 22, 6, and Bruno: Record Shop to Metro; Celeste: Pharmacy to Record Shop; Ada: Pharmacy to Metro; Felix: Pharmacy to Record Shop; Otto: Record Shop to Pharmacy; Pip: Pharmacy to Record Shop. Pip pays 56.9, and could squeeze between two trails by turning at 24.12, 1.12 and 28.62, 5.62.
- **Rule 5, on all 40 nights.** The tape gives every figure of all 170 hints exactly, pegged from either end, and prices each trail of the real evenings and 400 drawn theories as its walker did. So it does in 200 drawn snows that are made for bends too slight to see. On drawn ways between doors, the model gives each leg the same figure, hops and near misses, leaving out under a fifth that come within a hair of something. Extra pegs at crossings, forks and drawn places change no total, even on a way that skirts a corner, if they're over a tenth of a pace from a bend, and the labels add up to it.
  - **In 200 drawn theories,** the tape between two clicks beside a trail reads as trodden, unless another trail is as near.
  - **"Measure it"** is pressed on the page for all 170 hints, and with one untick the desk shows each figure in the hint's words.
  - **At each half pace of the walls,** the tape refuses just the turns that the model does, on the real evenings and 40 drawn theories, with any one trail unticked. That leaves out places within a hair of a trail's edge. On the real evenings, a way with one turn, at any half pace of a wall, saves nobody a quarter of a pace.
- **Rules 6 and 7.** Two nights with different answers show the same tape for the same notebook, and using each of the tape's controls leaves the saved notes as they were. No two nights share a title or an ending. An invented night's title names no person or shop, and its ending has everyone in order, with their doors.
- **Rule 8.** A click on the snow is followed by each of some twenty presses, keys, choices and gestures, at once and after a second. The notes, the tape and the screen come out the same.
- **The page.** Tests read back the tracks, footprints, tape, notebook and every hint, and try interrupted walks, two tabs, damaged saves, choosing doors by keyboard, each way of zooming, a phone's width, the tape's labels and the room for its controls on night 9, and random clicking.

## The code

| | |
|-|-|
| site/src/rules | The rules, with no vars or views. Start at ground.stet, evening.stet and clues.stet, for Pip's and Otto's finer search at threading.stet, and for the tape at pricing.stet |
| site/src/state | What the page remembers |
| site/src/scene | The picture, and the marks on it |
| site/src/desk | The notebook and the tools |
| src/fill_shoebox.stet | Invents nights 10 to 40. Running it again may replace them, so do that only if a change makes them unfair |

It uses Stet's look, icons, sortable, zoomable, dialog, menus and tooltips. It leaves out data_table, since the theory is a list to drag and not a table to sort; toasts, since a verdict has to stay beside the picture that it's about; tabs, since the theory and the remarks are read together; combobox, since the tape's few people and ticks fit a plain list and boxes; and shortcuts, since there are only three commands.
