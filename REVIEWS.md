# Reviews

## 2027-01-09: a second look, where the first didn't (c385157)
I found no bug that ordinary play would meet. These floods can hurt a player, and the first review's
three cases, below, are still open.

### For the owner to decide, worst first
As before, a slow reader is a client that paces its reads on the loopback address.

1. **Joining and leaving can use up a slow reader's five minutes, with no talk at all.** So a limit
   on the pace of talk alone wouldn't stop this way of winning. bob waits at a site, and reads 1 KB a
   second. eve joins and leaves 4,000 times, which takes her under a second, and then joins and
   starts. It's bob's turn, so he should get a chance to move. Five minutes later he hasn't seen the
   game begin, and eve's `dismiss` wins it, as it did in both tries. He saw his turn after 116 seconds
   at 3 KB a second, and after 37 at 10. NOTES.md doesn't mention this.
2. **Joining and leaving can get a slow reader disconnected**, against rule 10, as NOTES.md warns.
   eve keeps it up while bob reads steadily. In one run he was closed after 218 seconds at 3 KB a
   second, and after 289 at 1.5. That didn't happen again in a second run, nor in 20 minutes of
   joining or of talk at each of seven speeds from 2 to 12 KB a second.
3. **A stranger with thousands of connections can slow every game by typing `sites`.** Each
   connection opens a site, and sends `sites` ten times a second. By NOTES.md, nothing that's typed
   puts a computer builder off, so ann's master should move within two seconds. It took 2.4 to 3.2
   seconds beside 3,000 such connections, and 3.7 to 5.8 beside 5,000. With 3,000, it was still late
   40 seconds after they had hung up. It was on time beside 1,000, and beside 5,000 that sent `help`
   instead. In one heavier flood, a newcomer had no greeting after ten seconds.

### What I tried on the built server, and found right
- The hour of silence, on the real clock. Clients with no name, with half a line, on their turn or
  only hearing news were closed at 3,600 seconds. Blank lines, or a line typed over the whole hour,
  kept others open, and a game against computer builders went on afterwards.
- Five real minutes of stalling, with two, three and four builders. `board`, talk, a refused move and
  another's leaving didn't put off the dismissal, and two at once sent away only the staller.
- About 2.4 million random commands by eight people at two sites, against my own model of the hall.
  They joined, left, reconnected, hired, fired and began 32,000 games. Every refusal, order of play,
  score, tie and winner agreed, and each of 870 computer moves was a best pole. The server stayed
  under 5 MB.
- Masters at 50 sites at the same moment, in positions picked to make them think hard: 1.21 seconds
  at most. With three masters at each of 2,000 sites, a move took 1.35 at most, and at 14,000, 3.7.
- A full server (14,936 connections), which turns a newcomer away and keeps its games on time. A
  shutdown with 14,000 sites playing, and one in the middle of a line.
- Names such as `GET`, `quit` and `master-1`, telnet's opening bytes, a byte-order mark and Unicode
  spaces. News during a half-typed line, commands after `quit`, and a piped script of 5,000 commands.
- Reconnecting under the same name. It was always free after "Goodbye." A client that hung up and came
  back without waiting was told that it was taken in 11 of 6,000 tries, which I don't count as a bug.

## 2027-01-09: after "Talk at a site" (ac349ac)
I found no new bug. The gaps that NOTES.md names can hurt a player, so they're listed below.

### For the owner to decide, worst first
All three need a flood of remarks and a client that reads slowly. I made one by pacing its reads on
the loopback address, so the speeds would differ on a real link. A long remark here is `say` and 200
letters x.

1. **A player can win by talking until a slow reader is disconnected.** ann and bob start a game, and
   bob reads steadily at 1.5 KB a second. ann sends 2,500 long remarks, and then `a0 a1`. By rule 10,
   bob should stay connected. After 60 seconds, ann hears "bob left." and wins. The same happened at
   1 and 1.8 KB a second with 20,000 remarks, but not at 2 or more.
2. **Talk can use up a slow reader's five minutes.** NOTES.md doesn't mention this one. bob reads
   1 KB a second, and moves as soon as he sees his turn. ann sends 1,500 long remarks, which are all
   accepted, and then `a0 a1`. bob should get a chance to move. Five minutes later he's still reading
   remarks and hasn't seen his turn, and ann's `dismiss` wins her the game. The 32 KB limit doesn't
   count what the network holds, so a reader could be about 430 KB behind. That cost one 144 seconds
   of his turn at 3 KB a second, and 43 seconds at 10.
3. **A stranger with two connections can keep a site quiet.** Both join ann's site. One reads 3 KB a
   second, and the other keeps sending remarks. By the ticket, ann's `say hello` should be heard. For
   four minutes, 234 of her 235 tries got "A builder at that site is catching up on its news." It
   doesn't say who, and she can't send either of them away between games. A client that reads nothing
   keeps the site quiet for a minute, and is then closed.

### What I tried on the built server, and found right
- Remarks with tabs, control characters, bad UTF-8 and the words of commands. Remarks of 200 and 201
  characters, and lines of 4,096 and 4,097 bytes and of 5 MB. Lines that arrive in pieces, and a
  remark just before `quit` or a hang-up.
- Four people sending 2,000 remarks each at once, which all four heard in the same order. A move
  sent during a flood, which was still played.
- 250 whole games (13,784 moves, with 12,619 remarks between them) against my own referee, which
  solves the equations of motion. Every capture, score, freedom, turn and winner agreed.
- 50 of those games at once against computer builders. Their 1,165 moves took 1.09 to 1.21 seconds,
  and each of 300 that I checked was a best pole. A master was also on time beside 200 clients
  flooding 4,096-byte lines, and with 5,000 sites open.
- A shutdown during a game, and a restart.

I didn't wait out the hour of silence.
