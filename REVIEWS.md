# Reviews

## 2027-01-07, at ec44df9
**No bug found.**

### What I tried
- The built program in a terminal: the ticket's cases 2, 3 and 6, `m` and `b` over the help and on the
  chart, a whole evening, a stream of keys, Ctrl-Z, sizes from 1 by 1 to 500 by 200, and bad seeds and the
  largest one. I read text captures, so I haven't seen the colors.
- 24 whole evenings of random keys and resizes, checking the mark, the guests and the clock after each key.
- 150 new seeds under the tick-by-tick checks, with a host who meddles and brings back earlier layouts.
- 3,000 openings with all four pieces crowded toward the door. Everyone was in by 8:28.
- README.md's figures for good hosting, over 1,000 seeds. They're right: 725, 456 and 38 evenings.

### For the owner to decide
The first two follow from the open question in NOTES.md.

1. **`b` often leaves the screen behind, in the very use that the ticket describes.** A host marked the
   nook of case 1, with a soft band at (24, 1) and the buffet at (5, 2). She carried the screen to each
   racket's window, and pressed `b` when the racket ended. Over seeds 0 to 199, a guest was in the way
   131 times in 600. Pressing `b` at every tick then took about three minutes of the party's time, and
   up to twenty. Fifteen times it hadn't worked by the next racket or midnight. Should a piece that was
   left follow by itself when there's room?
2. **A guest who sits on the sofa keeps it from going back, even if she'd still be on it.** With
   `--seed 1`, pause at 8:00, carry the sofa to (5, 5), and press `m`, `-` and `l`. Let the party run, and
   pause at 8:01, when Gus sits at (5, 5). `b` leaves the sofa at (6, 5), and says "Try b again", which
   can't help until the clock runs. Should `b` be allowed to slide the sofa under a guest?
3. **A refusal that's repeated can vanish almost at once.** With a cake out, press `c`, and again 1.7
   seconds later. "There's still cake on the buffet." goes two seconds after the first press, while
   the messages of `m` and `b` start their two seconds afresh. No rule says how long a refusal stays.

## 2027-01-07, second review, at 4ed2be7
**No bug found.**

### What I tried
- The colors, as pictures of the hall and the chart: full color, 256, 16 and none, and on a white
  background.
- 1,000 evenings read back off an 80 by 24 screen at every tick, with each volume, cake and random
  carrying. The chain, the watched guest's count, the list of conversations, the news and the chart agreed
  with a separate tally of the evening, and nothing was cut off.
- Those and 2,000 more, looking for a panic or a guest who is stuck. Nobody stood hemmed in, "Wandering
  about", for more than about four minutes.
- 400 evenings without `b`, against the program from before the ticket (c721f12). Every tick was the same.
- The gap that NOTES.md names, that a guest may get to a group and find that she can't hear. In 1,000
  evenings, the worst was five such trips in a row to one place.
- In a terminal: keypad keys, both encodings of the arrows, Esc, Alt, a paste, `f` held down, a message
  that runs out under the help, and closing the terminal during a party.

### For the owner to decide
The hall reads well in full color or 256 colors on a dark background. README.md asks only for 80 by 24.
Should these three work too, or should it say what the game needs?

1. **With 16 colors, the noise is hard to read.** Run `TERM=xterm tmp/main --seed 3` with COLORTERM unset,
   and open the doors. `TERM=screen` and `TERM=linux` do the same. The floor's marks are drawn magenta on
   magenta or red on red, so none can be seen, and its six levels become three. The band is the same
   magenta as the floor, a rug for films is the same blue as a quiet floor, and the hobbyists are red.
2. **With no colors, the sofa vanishes when someone sits on it.** Run `NO_COLOR=1 tmp/main --seed 3`, open
   the doors and press `-`. At 8:09 Dot sits down. The sofa's name is left out, as NOTES.md says, and
   nothing else shows where it is. It was gone for about half of that evening. Nothing in the hall marks
   the two hobbyists either, beyond their initials.
3. **On a white background, a racket's warning can hardly be read.** With `--seed 3` at 8:40, the side
   column has "? top left window" in white on pale yellow, and "Coming at 8:50, open" in pale yellow on
   white.
