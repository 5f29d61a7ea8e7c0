# Notes

## Open questions
- Should a guest's time in a group start afresh when her first company arrives? Today the minutes that
  she waited alone count toward her having had enough, and where she has to strain to hear, the
  shyest guest only puts up with a friend for two. With seeds 1 to 24 and no moves, someone she knows
  reached her 198 times while she was alone, and 140 times she walked out within two minutes. With
  seed 15, Kim's friend gets there at 8:27, and Kim has gone by 8:28.

## Rules that must always hold
1. Each pair shakes hands at most once.
2. An introduction needs someone who already knows both people. Strangers never introduce themselves.
3. Every guest arrives knowing only one or two others.
4. A guest joins or leaves a group according to who is in it, what it's discussing and whether she
   can hear. She never sets off for a group that she couldn't hear.
5. The host can't direct anyone. Nothing that the host does moves a guest, changes her hobby or
   her shyness, changes who knows whom or moves the clock.
6. Nobody ends up on top of another guest or inside the furniture.
7. The party ends at midnight, and the chart tells the truth about it.
8. Only a guest whom the panel calls "bold" ever dances or goes to dance, and only while the band is
   lively or louder.
9. An attentive host usually brings the two hobbyists together, and an idle one seldom does.
10. A guest who is alone never leaves while someone she knows is on the way, unless she can't hear or
    goes for cake.

## Other rules
- Friends arrive in twos during the first half hour, and nobody goes home early.
- The guests' friendships form one chain, along which anyone could be introduced to anyone.
- Guests who came as friends don't shake hands.
- The shyest guest has one friend, and is 7 to 10 friendships away from the one who shares her hobby.
- She has "found" that guest when they shake hands.
- An introduction happens inside one conversation, among three who can all hear. It comes sooner in
  easy talk, with cake, and with some music than with none.
- The shyest guest won't be introduced where she has to strain to hear, unless she's eating cake.
- Two with the same hobby are introduced first, and the talk then turns to it. Among equals, the
  shyest guest is the likeliest to be introduced.
- A group that's shouting can only change the subject to small talk, unless two who share a hobby meet.
- A guest judges whether she could hear a group at its middle, as she sets off. So she may get there
  and find that she can't, and then she leaves when she next thinks about it.
- A guest thinks about leaving every minute or two. In company, she stays twice as long if she has a
  seat.
- A guest is alone until somebody else has got to her group. With nobody she knows on the way, she
  waits two to five minutes, by her shyness, whether or not strangers are coming, and then moves on.
  That's no walkout, and makes no news.
- Those on their way to a group count as in it for a guest who has company, for one who is choosing a
  group, and toward the limit of eight.
- For two minutes after she walks out of a group, a guest won't set off for the place where it stood,
  to join, to settle or in a split. Going for cake isn't walking out.
- A guest only sets off for a group, a place to settle, the cake or the dance floor if she could walk
  to a free place there. If that's taken or cut off, or she has been on her way for ten minutes, she
  gives up and chooses again.
- Nobody squeezes past anyone. A guest who is hemmed in stays behind in a split, and if she walks out
  she stands where she is, "Wandering about", until a way opens or she joins a group beside her.
- Where a group stands counts too: the shy favor the sofa, and anyone with a plate the buffet.
- A conversation holds eight, or fewer where furniture is in the way, so five beside the buffet.
- A group of six or more may split. Its leader takes some who know her, up to half of the group in
  all. A guest may follow a split to a topic that she doesn't care for.
- A piece is carried past whatever is in its way. The sofa is moved from under anyone sitting on it.
  No piece is put down on a guest, so the sofa can't be turned while its middle seat is taken.
- A piece can be put down in the middle of a group, which carries on around it. The band is as loud
  there as anywhere.
- A cake has twelve slices, and the next can't come out until they've gone. A slice lasts twenty minutes.
- Nobody goes for cake while the noise at the buffet would drown out talk, though one who has already
  set off carries on. That noise leaves out every group whose middle is within two steps of the
  buffet's. The band counts wherever it is, and so do all other groups.
- The two hobbyists are more easily tempted by cake than the rest.
- The dance floor is whatever is within two steps of the band, and more than two from the door. A guest
  who is heading for it is "Going to dance", and is drawn like anyone who is walking. On it she's
  "Dancing", with a ♪. That changes at once if the band is carried off, even during a pause.
- Those who are dancing or going to dance stop at their next step after the band goes soft, so during
  a pause they wait for the clock.
- A guest who finds no group to join and no place to settle, and doesn't dance, wanders to somewhere
  in the hall. She looks again when she gets there or gives up.
- The host can still move things during a pause. The clock stops while the help is open or the
  window is too small.
- `n` starts the party with the next seed.
