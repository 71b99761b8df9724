# Reviews

## 2027-01-09: after "Talk at a site" (ac349ac)
I found no new bug. The gaps that NOTES.md names can hurt a player, so they're listed below.

### For the owner to decide, worst first
All three need a flood of remarks and a client that reads slowly. I made one by pacing its reads on
the loopback address, so the speeds would differ on a real link. A long remark here is `say` and 200
letters x.

1. **A player can win by talking until a slow reader is disconnected.** ann and bob start a game, and
   bob reads steadily at 1.5 KB a second. ann sends 2,500 long remarks, and then `a0 a1`. By rule 10,
   bob should stay connected. After 60 seconds, ann hears "bob left." and wins. The same happened at
   1 and 1.8 KB a second with 20,000 remarks, but not at 2 or more.
2. **Talk can use up a slow reader's five minutes.** NOTES.md doesn't mention this one. bob reads
   1 KB a second, and moves as soon as he sees his turn. ann sends 1,500 long remarks, which are all
   accepted, and then `a0 a1`. bob should get a chance to move. Five minutes later he's still reading
   remarks and hasn't seen his turn, and ann's `dismiss` wins her the game. The 32 KB limit doesn't
   count what the network holds, so a reader could be about 430 KB behind. That cost one 144 seconds
   of his turn at 3 KB a second, and 43 seconds at 10.
3. **A stranger with two connections can keep a site quiet.** Both join ann's site. One reads 3 KB a
   second, and the other keeps sending remarks. By the ticket, ann's `say hello` should be heard. For
   four minutes, 234 of her 235 tries got "A builder at that site is catching up on its news." It
   doesn't say who, and she can't send either of them away between games. A client that reads nothing
   keeps the site quiet for a minute, and is then closed.

### What I tried on the built server, and found right
- Remarks with tabs, control characters, bad UTF-8 and the words of commands. Remarks of 200 and 201
  characters, and lines of 4,096 and 4,097 bytes and of 5 MB. Lines that arrive in pieces, and a
  remark just before `quit` or a hang-up.
- Four people sending 2,000 remarks each at once, which all four heard in the same order. A move
  sent during a flood, which was still played.
- 250 whole games (13,784 moves, with 12,619 remarks between them) against my own referee, which
  solves the equations of motion. Every capture, score, freedom, turn and winner agreed.
- 50 of those games at once against computer builders. Their 1,165 moves took 1.09 to 1.21 seconds,
  and each of 300 that I checked was a best pole. A master was also on time beside 200 clients
  flooding 4,096-byte lines, and with 5,000 sites open.
- A shutdown during a game, and a restart.

I didn't wait out the hour of silence.
