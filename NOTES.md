# Notes

## Open questions
None.

## Rules that must always hold
1. Each pair shakes hands at most once.
2. An introduction needs someone who already knows both people. Strangers never introduce themselves.
3. Every guest arrives knowing only one or two others.
4. A guest joins or leaves a group according to who is in it, what it's discussing and whether she
   can hear. Nobody is introduced, or sets off for a group, where she couldn't hear, whatever makes
   the noise.
5. The host can't direct anyone. Nothing that the host does moves a guest, changes her hobby or
   her shyness, changes who knows whom or moves the clock.
6. Nobody ends up on top of another guest or inside the furniture.
7. The party ends at midnight, and the chart tells the truth about it.
8. Only a guest whom the panel calls "bold" ever dances or goes to dance, and only while the band is
   lively or louder.
9. An attentive host who shuts the windows usually brings the two hobbyists together, one who ignores
   them does clearly worse, and an idle one seldom succeeds.
10. A guest who is alone never leaves while someone she knows is on the way, unless she can't hear or
    goes for cake.
11. A racket is heard just during its forty minutes, while its window isn't shut, and always after ten
    minutes' warning. No move changes when or where it comes.
12. `b` never takes a piece anywhere but to its marked place.
13. Neither `m` nor `b` changes the volume or the cake.
14. An evening in which `b` isn't pressed goes just as it would with no mark.
15. No character is ever drawn in the color of its own background, on any terminal.
16. An evening goes the same way on every terminal.

## Other rules
- Friends arrive in twos during the first half hour, and nobody goes home early.
- The guests' friendships form one chain, along which anyone could be introduced to anyone.
- Guests who came as friends don't shake hands.
- The shyest guest has one friend, and is 7 to 10 friendships away from the one who shares her hobby.
- She has "found" that guest when they shake hands.
- An introduction happens inside one conversation, among three who can all hear. It comes sooner in
  easy talk, with cake, and with some music than with none.
- The shyest guest won't be introduced where she has to strain to hear, unless she's eating cake.
- Two with the same hobby are introduced first, and the talk then turns to it. Among equals, the
  shyest guest is the likeliest to be introduced.
- A group that's shouting can only change the subject to small talk, unless two who share a hobby meet.
- A guest judges whether she could hear a group at its middle, as she sets off. So she may get there
  and find that she can't, and then she leaves when she next thinks about it.
- A guest thinks about leaving every minute or two. In company, she stays twice as long if she has a
  seat.
- A guest is alone until somebody else has got to her group. With nobody she knows on the way, she
  waits two to five minutes, by her shyness, whether or not strangers are coming, and then moves on.
  That's no walkout, and makes no news.
- Whenever somebody gets to a guest who is alone, her minutes in that group start afresh. That goes for
  a stranger too, and for a guest whom the others have left. When she next thinks about leaving is
  unchanged.
- Those on their way to a group count as in it for a guest who has company, for one who is choosing a
  group, and toward the limit of eight.
- For two minutes after she walks out of a group, a guest won't set off for the place where it stood,
  to join, to settle or in a split. Going for cake isn't walking out.
- A guest only sets off for a group, a place to settle, the cake or the dance floor if she could walk
  to a free place there. If that's taken or cut off, or she has been on her way for ten minutes, she
  gives up and chooses again.
- Nobody squeezes past anyone. A guest who is hemmed in stays behind in a split, and if she walks out
  she stands where she is, "Wandering about", until a way opens or she joins a group beside her.
- Where a group stands counts too: the shy favor the sofa, and anyone with a plate the buffet.
- A conversation holds eight, or fewer where furniture is in the way, so five beside the buffet.
- A group of six or more may split. Its leader takes some who know her, up to half of the group in
  all. A guest may follow a split to a topic that she doesn't care for.
- A piece is carried past whatever is in its way. The sofa is moved from under anyone sitting on it.
  No piece is put down on a guest, so the sofa can't be turned while its middle seat is taken.
- `b` leaves a piece where it is if a guest is on its marked place, or if it would touch a piece that
  has to stay. That goes for the sofa too, even if its sitter would still be on it. All the others go
  back. A piece that was left doesn't follow later without another `b`.
- A refused key shows its reason for two seconds from that press, unless another message or the host's
  next move ends it.
- The bottom line says for two seconds that the layout is marked, that there's no mark, or which pieces
  `b` had to leave. Another message, or another `m` or `b`, replaces that. The list of pieces also goes
  at the host's next move, as a refusal does.
- `m` and `b` work whenever carrying does. Neither makes news, or changes which piece the arrows move.
- A piece can be put down in the middle of a group, which carries on around it. The band is as loud
  there as anywhere.
- A cake has twelve slices, and the next can't come out until they've gone. A slice lasts twenty minutes.
- Nobody goes for cake while the noise at the buffet would drown out talk, though one who has already
  set off carries on. That noise leaves out every group whose middle is within two steps of the
  buffet's. The band and a racket count wherever they are, and so do all other groups.
- The two hobbyists are more easily tempted by cake than the rest.
- The dance floor is whatever is within two steps of the band, and more than two from the door. A guest
  who is heading for it is "Going to dance", and is drawn like anyone who is walking. On it she's
  "Dancing", with a ♪. That changes at once if the band is carried off, even during a pause.
- Those who are dancing or going to dance stop at their next step after the band goes soft, so during
  a pause they wait for the clock.
- A guest who finds no group to join and no place to settle, and doesn't dance, wanders to somewhere
  in the hall. She looks again when she gets there or gives up.
- The six windows are known by the cells just inside them, as (column, row) from 0: top left (8, 0),
  top right (18, 0), bottom left (8, 14), bottom right (18, 14), left (0, 5) and right (26, 7).
- An evening has three rackets, at different windows and with different causes. They start on a whole
  minute, in 8:40–8:55, 9:50–10:05 and 11:00–11:15. The seed alone decides all this.
- A racket is as loud as a lively band at its window's cell. It spreads, is muffled and makes the floor
  glow in the same way, and counts wherever noise does. It isn't music: nobody dances to it, and a silent
  band is as awkward as ever.
- A window is shut while the screen stands parallel to its wall, one cell from it, with any of its five
  cells straight in front of the window. Then nobody hears that racket, not even between the screen and
  the wall. That changes at once when the screen moves, even during a pause.
- The news warns of a racket, with its window and starting time, and tells of its start and end, shut
  out or not. Nothing gives a racket away before its warning.
- From the warning to the end, the window and the side column show whether the racket is coming, heard
  or shut out, and whether the window is already shut for one that's coming. The side column gives the
  time of the start or, once it has started, of the end.
- With full or 256 colors, a racket's mark and arrows, its two rows in the side column and its warning in
  the news have a contrast of at least 4.5 to 1, on a white terminal and on a black one. With 16 colors
  they're easy to read on both.
- Midnight adds up the time that the clock ran with a racket on and shut out, and rounds the total down
  to whole minutes. Muffling a racket doesn't count, and nor does shutting a window early.
- Two or more lines in a row about guests who can't hear a word are shown as one, with the latest time,
  which counts each guest once. The two hobbyists keep their own lines, which end such a row.
- The sofa's name is left out while a sitter would cover any of it.
- With 16 colors, the floor shows every mark that it shows with none. Each piece and both hobbyists stand
  out from any floor or rug, and a rug from any floor. A hobbyist keeps her color as she shakes hands.
- With no colors, the whole length of each piece shows, whoever sits on it, and both hobbyists stand out,
  watched or not. In the smallest hall, a hobbyist's ♥ gives way to the sign of a handshake, a dance or cake.
- The chart is centered in a big terminal.
- The host can still move things during a pause. The clock stops while the help is open or the
  window is too small.
- On the chart, `n` starts the party with the next seed, and `a` with the same one. Either opens with
  the usual layout, and keeps the mark. Quitting forgets it.
