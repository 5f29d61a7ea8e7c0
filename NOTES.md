# Notes

## Open questions
- Can two strangers introduce themselves? The spec only says what an introduction needs. Here they
  can't: every handshake is an introduction, so the guests' friendships form one chain, along which
  anyone could be introduced to anyone.
- When has the shyest guest "found" the person who shares her hobby? Here, when they shake hands.

## Rules that must always hold
1. Each pair shakes hands at most once.
2. An introduction needs someone who already knows both people.
3. Every guest arrives knowing only one or two others.
4. A guest joins or leaves a group according to who is in it, what it's discussing and whether she
   can hear. She never sets off for a group that she couldn't hear.
5. The host can't direct anyone. Nothing that the host does moves a guest or changes who knows whom.
6. Nobody ends up on top of another guest or inside the furniture.
7. The party ends at midnight, and the chart tells the truth about it.
