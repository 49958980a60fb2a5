# Reviews

## 2027-01-08, at 97afce6

Places are in paces, across and down. Rows are listed earliest first. Each bug was seen on the page, in Chromium.

**What I tried.** On the page, I solved all 40 nights, reloaded, turned someone round and back, and tried quick and double clicks, full storage, a damaged save, reduced motion and windows from 320 pixels wide. Through callers that aren't committed, I measured every trail of tens of thousands of drawn theories, mostly for night 9, with the tape. I also searched for easier ways for Pip and Otto, with turns anywhere in the snow and a hair inside the walls. On the 40 real evenings, that search saved neither of them a tenth of a pace. I found no wrong verdict, no panic and no slow replay.

### Bugs

1. **The tape calls a trodden stretch fresh, and says that a person had an easier way than the one that they took.**
   - *Input.* Night 11, with Ada: Garage to Radio Shop; Pip: Jazz Club to Diner; Bruno: Jazz Club to Radio Shop. In the replay, Bruno follows Pip's trail and then Ada's. Take out the tape as Celeste, so that his trail's corners can be pegged. Peg the Jazz Club, his turn at 17.5, 21.4, and the Radio Shop. Then measure as Bruno.
   - *Right answer.* 18.5, all trodden, and easier than the straight way. That's what Bruno pays in the replay, and rule 5 says that the tape prices a way just as he does.
   - *What it did.* "The straight way is easier. Tape: 32.9 paces. Straight: 31.8 paces." The leg that lies on Pip's trail reads "28.9 fresh". It's 32.9 too with a peg at every corner of his trail, the other being at 29.6, 8.2. With a peg at 18.8, 20.0 instead, on what looks like the same straight line, it's 18.5, though an extra peg on a straight stretch should change no total.
   - About one drawn theory in 5,000 had a trail that the tape priced too high. The worst read 28.0 for 14.0.

2. **In a replay, Otto and Pip can miss a much easier way, which the tape then finds.** SPEC.md says that walkers follow their habits perfectly. README.md owns to exceptions only for Pip, when several trails hem her in, and the largest that it gives is 13 paces.
   - *Input.* Night 9, with no van, and Bruno: Metro to Pharmacy; Ada: Barber to Bakery; Felix: Barber to Pharmacy; Otto: Pharmacy to Bakery. Walk it out. Then, as Otto, peg the Pharmacy; 16.2, 2.2; 15.85, 3.35; 7.9, 7.7, moved once to the left by its arrow; and the Bakery.
   - *Right answer.* Otto takes that way, or an easier one.
   - *What it did.* He walks straight, and the tape says "The tape's way is easier", 57.0 against 71.8.
   - *For Pip.* Night 9, with the van at 20, 8, and Bruno: Pharmacy to Laundry; Felix: Laundry to Metro; Otto: Pharmacy to Barber; Celeste: Bakery to Pharmacy; Pip: Pharmacy to Bakery. She turns at 14.3, 2.5 and 12.5, 4.3, which reads 135.0. With one more peg before those, at 18.25, 0.2, it reads 95.2.
   - The search found 13 savings of over a pace in the drawn theories, and seven were Otto's.

3. **A click on the snow takes effect after a press that followed it,** if the two are under 0.4 seconds apart.
   - *Input.* Night 1, with the tape out. Click the Noodle Bar's ring, then the snow at 20, 8, and 0.35 seconds later the Record Shop's ring.
   - *Right answer.* The pegs are in the order that they were clicked, and it reads 41.1 against 40.3, as it does after a slower click. README.md says that a click takes a moment to count, but not that a later one overtakes it.
   - *What it did.* The tape runs from the Noodle Bar to the Record Shop and back to 20, 8, and reads 65.3 against 16.1.
   - Likewise, "Keep this way" keeps the way without its last peg, and an arrow moves the peg before it. On night 7, with the right rows, click the van's place at 24, 18 and press "Walk it out" 0.3 seconds later. The walk vanishes with no verdict, and counts as a wrong one, so the next walk is stamped "2 walks".

### For the owner to decide

- **Should a hint's ring tell which way a trail was walked?** Of the bends that would do, it's always on the one that the walker reached first. With every walk turned round, 45 of the 170 rings move. On night 1 it's where Ada joined Bruno's trail, and so at the end that she came from. The hint's words and the tape take care to hide that.
- **Should a bend that's too slight to see count for a near miss?** README.md asks this too, and three rows are enough to meet it. On Fountain Court, send one person from the Baths to the Pawnshop, another from the Cinema to the Toyshop, and then Pip from the Hotel to the Bookshop. Her way costs 70.4. If bends of two degrees or less didn't count, she'd have one of 48.8.
- **Should one damaged note cost all of the others?** One bad value in one night's saved notes, which I made by hand, blanks every night and its stamp, with no warning. The old text is kept under another key, but the page has no way back to it.

## 2027-01-08, at 031c444

A second look at the same code, so the bugs above still stand. Places and rows are written as above. Each bug was seen on the page, in Chromium.

**What I tried.** On the page, I tried dragging and trading rows, a night by keyboard alone, touch, panning and pegging while zoomed, the Back button after another tab had written, and ways of no length. On all 40 nights, in windows from 320 pixels wide, no button's middle was covered and nothing spilled out of the desk. I read the hints and endings of nights 1 to 9 against their trails. Through callers that aren't committed:

- In about 120,000 theories that crowd everyone onto two to five doors, nobody walked through anything or along shunned prints. In 30,000 others, Pip never had two trails that run together listed as two.
- On the real evenings, a leg pegged along a track always read as trodden, whether by its rings or by clicks between them.
- I looked for wrong evenings that suit the remarks and nearly match the picture, with each door used as often. The nearest is 0.85 of a pace off, on night 32, and has the van in the wrong place.

I found no wrong verdict, no lost notes and no panic.

### Bugs

1. **A tape that's laid on one of the theory's colored trails usually reads "fresh", and can call the wrong way easier.** It's so for a trail that isn't also a track in the picture, when it's clicked between its corners. Unlike the first bug above, it's common.
   - *Input.* Night 1, in a window of 1366 by 768, with Bruno: Metro to Dance Hall; Ada: Pharmacy to Bakery. In the replay, Ada joins Bruno's trail at 20.5, 5.5 and leaves it at 11.7, 8.3. Take out the tape as Ada. Peg the Pharmacy, click his colored trail at those two places, and peg the Bakery.
   - *Right answer.* The middle leg is "4.6 trodden", and the tape's way is easier, 30.6 against 31.8. That's the way that Ada takes, rule 5 says that the tape prices it as she does, and the desk says that she "finds the colored trails".
   - *What it did.* "The straight way is easier. Tape: 35.1 paces. Straight: 31.8 paces." The middle leg hides the trail beneath it, and reads "9.2 fresh". The trail is drawn four pixels thick, and I tried each of the four at both places. Of those 16 pairs of clicks, 14 read fresh.

2. **Hints can be spent on bends that the theory already explains, when Felix is on the wrong trail.**
   - *Input.* Night 6, with Dov: Garage to Radio Shop; Felix: Fish Bar to Radio Shop; Bruno: Fish Bar to Billiards; Otto: Diner to Fish Bar. That's the answer, with Felix and Bruno traded. Press "Hint" three times.
   - *Right answer.* The first hint is Otto's swerve, which names Felix's trail. Of the night's three hints, it's the only one that this theory goes against, and README.md speaks of "choosing a hint that your theory has yet to explain".
   - *What it did.* First came "The Fish Bar–Radio Shop trail came after the Garage–Radio Shop trail", and then "The Fish Bar–Billiards trail came after the Fish Bar–Radio Shop trail". The notebook already says both, its replay makes both bends, and neither hint mentions Felix. The swerve came third, and all three were counted for the stamp.

3. **One near miss can count three times.**
   - *Input.* Night 4, with the answer in the notebook. As Pip, peg 30, 4; 35, 2; 37, 2; and 42, 4. That goes through the Florist's outline once, and touches no other.
   - *Right answer.* 52.7, with 2 near misses. Rule 1 and the Rules dialog both say that a near miss "counts twice for someone who turns during it".
   - *What it did.* "72.7 paces, with 3 near misses." The second turn added another 20 paces. If that's meant, it's the rule's wording that's wrong.

### For the owner to decide

- **Should a look at the tape make the next walk count?** Walking the same wrong theory twice running counts as one walk. Take out the tape between the two, and it counts as two, though rule 6 says that measuring isn't a walk.
- **Should a zoomed picture follow the keyboard?** On night 1, zoom in once and put the focus on the Metro's ring. It stays out of sight, and Enter pegs it unseen.
- **Should a slow double click move the van?** With 0.45 seconds between its halves, it doesn't zoom. On night 7 it moved the van from its right place to the click, and there's no undo.
