# Reviews

## 2027-01-07, at ec44df9
**No bug found.**

### What I tried
- The built program in a terminal: the ticket's cases 2, 3 and 6, `m` and `b` over the help and on the
  chart, a whole evening, a stream of keys, Ctrl-Z, sizes from 1 by 1 to 500 by 200, and bad seeds and the
  largest one. I read text captures, so I haven't seen the colors.
- 24 whole evenings of random keys and resizes, checking the mark, the guests and the clock after each key.
- 150 new seeds under the tick-by-tick checks, with a host who meddles and brings back earlier layouts.
- 3,000 openings with all four pieces crowded toward the door. Everyone was in by 8:28.
- README.md's figures for good hosting, over 1,000 seeds. They're right: 725, 456 and 38 evenings.

### For the owner to decide
The first two follow from the open question in NOTES.md.

1. **`b` often leaves the screen behind, in the very use that the ticket describes.** A host marked the
   nook of case 1, with a soft band at (24, 1) and the buffet at (5, 2). She carried the screen to each
   racket's window, and pressed `b` when the racket ended. Over seeds 0 to 199, a guest was in the way
   131 times in 600. Pressing `b` at every tick then took about three minutes of the party's time, and
   up to twenty. Fifteen times it hadn't worked by the next racket or midnight. Should a piece that was
   left follow by itself when there's room?
2. **A guest who sits on the sofa keeps it from going back, even if she'd still be on it.** With
   `--seed 1`, pause at 8:00, carry the sofa to (5, 5), and press `m`, `-` and `l`. Let the party run, and
   pause at 8:01, when Gus sits at (5, 5). `b` leaves the sofa at (6, 5), and says "Try b again", which
   can't help until the clock runs. Should `b` be allowed to slide the sofa under a guest?
3. **A refusal that's repeated can vanish almost at once.** With a cake out, press `c`, and again 1.7
   seconds later. "There's still cake on the buffet." goes two seconds after the first press, while
   the messages of `m` and `b` start their two seconds afresh. No rule says how long a refusal stays.
