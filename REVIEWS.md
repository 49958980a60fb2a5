# Reviews

## 2027-01-08, at 97afce6

Places are in paces, across and down. Rows are listed earliest first. Each bug was seen on the page, in Chromium.

**What I tried.** On the page, I solved all 40 nights, reloaded, turned someone round and back, and tried quick and double clicks, full storage, a damaged save, reduced motion and windows from 320 pixels wide. Through callers that aren't committed, I measured every trail of tens of thousands of drawn theories, mostly for night 9, with the tape. I also searched for easier ways for Pip and Otto, with turns anywhere in the snow and a hair inside the walls. On the 40 real evenings, that search saved neither of them a tenth of a pace. I found no wrong verdict, no panic and no slow replay.

### Bugs

1. **The tape calls a trodden stretch fresh, and says that a person had an easier way than the one that they took.**
   - *Input.* Night 11, with Ada: Garage to Radio Shop; Pip: Jazz Club to Diner; Bruno: Jazz Club to Radio Shop. In the replay, Bruno follows Pip's trail and then Ada's. Take out the tape as Celeste, so that his trail's corners can be pegged. Peg the Jazz Club, his turn at 17.5, 21.4, and the Radio Shop. Then measure as Bruno.
   - *Right answer.* 18.5, all trodden, and easier than the straight way. That's what Bruno pays in the replay, and rule 5 says that the tape prices a way just as he does.
   - *What it did.* "The straight way is easier. Tape: 32.9 paces. Straight: 31.8 paces." The leg that lies on Pip's trail reads "28.9 fresh". It's 32.9 too with a peg at every corner of his trail, the other being at 29.6, 8.2. With a peg at 18.8, 20.0 instead, on what looks like the same straight line, it's 18.5, though an extra peg on a straight stretch should change no total.
   - About one drawn theory in 5,000 had a trail that the tape priced too high. The worst read 28.0 for 14.0.

2. **In a replay, Otto and Pip can miss a much easier way, which the tape then finds.** SPEC.md says that walkers follow their habits perfectly. README.md owns to exceptions only for Pip, when several trails hem her in, and the largest that it gives is 13 paces.
   - *Input.* Night 9, with no van, and Bruno: Metro to Pharmacy; Ada: Barber to Bakery; Felix: Barber to Pharmacy; Otto: Pharmacy to Bakery. Walk it out. Then, as Otto, peg the Pharmacy; 16.2, 2.2; 15.85, 3.35; 7.9, 7.7, moved once to the left by its arrow; and the Bakery.
   - *Right answer.* Otto takes that way, or an easier one.
   - *What it did.* He walks straight, and the tape says "The tape's way is easier", 57.0 against 71.8.
   - *For Pip.* Night 9, with the van at 20, 8, and Bruno: Pharmacy to Laundry; Felix: Laundry to Metro; Otto: Pharmacy to Barber; Celeste: Bakery to Pharmacy; Pip: Pharmacy to Bakery. She turns at 14.3, 2.5 and 12.5, 4.3, which reads 135.0. With one more peg before those, at 18.25, 0.2, it reads 95.2.
   - The search found 13 savings of over a pace in the drawn theories, and seven were Otto's.

3. **A click on the snow takes effect after a press that followed it,** if the two are under 0.4 seconds apart.
   - *Input.* Night 1, with the tape out. Click the Noodle Bar's ring, then the snow at 20, 8, and 0.35 seconds later the Record Shop's ring.
   - *Right answer.* The pegs are in the order that they were clicked, and it reads 41.1 against 40.3, as it does after a slower click. README.md says that a click takes a moment to count, but not that a later one overtakes it.
   - *What it did.* The tape runs from the Noodle Bar to the Record Shop and back to 20, 8, and reads 65.3 against 16.1.
   - Likewise, "Keep this way" keeps the way without its last peg, and an arrow moves the peg before it. On night 7, with the right rows, click the van's place at 24, 18 and press "Walk it out" 0.3 seconds later. The walk vanishes with no verdict, and counts as a wrong one, so the next walk is stamped "2 walks".

### For the owner to decide

- **Should a hint's ring tell which way a trail was walked?** Of the bends that would do, it's always on the one that the walker reached first. With every walk turned round, 45 of the 170 rings move. On night 1 it's where Ada joined Bruno's trail, and so at the end that she came from. The hint's words and the tape take care to hide that.
- **Should a bend that's too slight to see count for a near miss?** README.md asks this too, and three rows are enough to meet it. On Fountain Court, send one person from the Baths to the Pawnshop, another from the Cinema to the Toyshop, and then Pip from the Hotel to the Bookshop. Her way costs 70.4. If bends of two degrees or less didn't count, she'd have one of 48.8.
- **Should one damaged note cost all of the others?** One bad value in one night's saved notes, which I made by hand, blanks every night and its stamp, with no warning. The old text is kept under another key, but the page has no way back to it.
