# Notes

## Open questions
None.

## Rules that must always hold
### Guests
1. Every guest arrives knowing only one or two others.
2. Each pair shakes hands at most once, and only when introduced by someone who already knows both.
3. A guest joins or leaves a group according to who is in it, what it's discussing and whether she
   can hear. Nobody is introduced, or sets off for a group, where she couldn't hear, whatever makes
   the noise.
4. A guest is alone until somebody else has got to her group. While she is, she never leaves with
   someone she knows on the way, unless she can't hear or goes for cake.
5. Only a guest whom the panel calls "bold" ever dances or goes to dance, and only while the band is
   lively or louder.
6. Nobody ends up on top of another guest or inside the furniture.

### The host
7. The host can't direct anyone. Nothing that the host does moves a guest, changes her hobby or
   her shyness, changes who knows whom or moves the clock.
8. `m` makes no difference to an evening but through a later `b`, which takes a piece nowhere but to its
   marked place, and leaves the volume and the cake alone.
9. An attentive host who shuts the windows usually brings the two hobbyists together, one who ignores
   them does clearly worse, and an idle one seldom succeeds.

### The evening
10. A racket is heard just during its forty minutes, while its window isn't shut, and always after ten
    minutes' warning. No move changes when or where it comes.
11. The party ends at midnight, and the chart tells the truth about it.
12. An evening goes the same way on every terminal, and on none is a character drawn in the color of
    its own background.

## Other rules
### The guest list
- Friends arrive in twos during the first half hour, and nobody goes home early. Nobody's hobby or
  shyness changes.
- The guests' friendships form one chain, along which anyone could be introduced to anyone. Those who
  came as friends don't shake hands.
- The shyest guest has one friend, and is 7 to 10 friendships away from the one who shares her hobby.
  She has "found" that guest when they shake hands.

### Conversations
- A conversation holds eight, or fewer where furniture is in the way, so five beside the buffet. Those
  on their way to it count toward the eight, and as in it for a guest who has company or is choosing.
- An introduction comes sooner in easy talk, with cake, and with some music than with none. The shyest
  guest won't be introduced where she has to strain to hear, unless she's eating cake.
- Two with the same hobby are introduced first, and the talk then turns to it. Among equals, the
  shyest guest is the likeliest to be introduced.
- A group that's shouting can only change the subject to small talk, unless two who share a hobby meet.
- A group of six or more may split. Its leader takes some who know her, up to half of the group in
  all, whether or not they care for her topic.

### Choosing, walking and leaving
- Where a group stands counts in a guest's choice: the shy favor the sofa, and anyone with a plate the
  buffet.
- She judges whether she could hear a group at its middle, as she sets off. So she may get there and
  find that she can't.
- If she finds no group to join and no place to settle, and doesn't dance, she wanders to somewhere in
  the hall. She looks again when she gets there or gives up.
- She walks a step at a time. If the place that she's making for is taken or cut off, or she has been on
  her way for ten minutes, she gives up and chooses again.
- Nobody squeezes past anyone. A guest who is hemmed in stays behind in a split, and if she walks out
  she stands where she is, "Wandering about", until a way opens or she joins a group beside her.
- A guest thinks about leaving every minute or two. In company, she stays twice as long if she has a
  seat. Going for cake isn't a walkout.

### Cake
- A cake has twelve slices, and the next can't come out until they've gone. A slice lasts twenty minutes.
- The two hobbyists are more easily tempted than the rest.
- The noise that keeps guests from the cake leaves out every group whose middle is within two steps of
  the buffet's. The band, a racket and all other groups count. A guest who has already set off carries on.

### Dancing
- The dance floor is whatever is within two steps of the band, and more than two from the door. A guest
  who is heading for it is "Going to dance", and is drawn like anyone who is walking. On it she's
  "Dancing", with a ♪. That changes at once if the band is carried off, even during a pause.
- If the band goes soft during a pause, the dancers only stop when the clock runs again.

### The pieces
- A piece is carried past whatever is in its way, and the sofa is moved from under anyone sitting on it.
- No piece is put down on a guest. So the sofa can't be turned while its middle seat is taken, and `b`
  won't slide it under a sitter, even if she'd still be on it.
- A piece can be put down in the middle of a group, which carries on around it. The band is as loud
  there as anywhere.
- `m` and `b` work whenever carrying does. Neither makes news, or changes which piece the arrows move.

### Rackets
- The six windows are known by the cells just inside them, as (column, row) from 0: top left (8, 0),
  top right (18, 0), bottom left (8, 14), bottom right (18, 14), left (0, 5) and right (26, 7).
- An evening's rackets have different causes. The seed alone decides those, the windows and the times.
- A racket spreads from its window's cell, is muffled by the screen and makes the floor glow as the band
  does, and counts wherever noise does. It isn't music, so nobody dances to it, and it doesn't make up
  for a silent band.
- Nobody hears a racket that's shut out, not even between the screen and the wall. That changes at once
  when the screen moves, even during a pause.
- Nothing gives a racket away before its warning, which has its window and starting time. The news also
  tells of its start and end, shut out or not.
- From the warning to the end, the side column says what the window shows, with the time of the start
  or, once it has started, of the end.
- Midnight says how long the clock ran with a racket on and shut out, and rounds that total down to
  whole minutes.

### The screen
- The host can still move things during a pause. The clock stops while the help is open or the window
  is too small.
- The bottom line says for two seconds from the key's press why it was refused, that the layout is marked,
  that there's no mark, or which pieces `b` had to leave. Another message, or another `m` or `b`, replaces
  that. A refusal and the list of pieces also go at the host's next move.
- Two or more lines of news in a row about guests who can't hear a word are shown as one, with the latest
  time, which counts each guest once. The two hobbyists keep their own lines, which end such a row.
- The sofa's name is left out while a sitter would cover any of it.
- With full or 256 colors, a racket's mark and arrows, its two rows in the side column and its warning in
  the news have a contrast of at least 4.5 to 1, on a white terminal and on a black one. With 16 colors
  they're easy to read on both.
- The chart is centered in a big terminal. There, `n` starts the party with the next seed.
