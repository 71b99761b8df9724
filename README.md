# Lash It Rigid

A game for two to four builders, served over TCP. You take turns lashing bamboo poles to a floppy
scaffold, and capture every joint that your pole finally holds still.

    stet build
    tmp/main --listen 127.0.0.1:9000

Each player connects with a line-by-line client, such as `nc 127.0.0.1 9000`, and gives a name.
Everyone types `join pagoda` (any word names a site), and then one of them types `start`. A move is
a pole's two ends, as in `a0 b1`. `help` lists the commands, and `rules` explains the game. There
are no passwords, and nothing is saved.

## The game
- The grid has columns a to e, and levels 0 (the ground) to 6. A pole joins two joints that are next
  to each other: across, up or diagonally.
- A pole has to touch the scaffold or the ground, and can't join two fixed joints. It can reach one
  level above the highest fixed joint, so the scaffold rises as it stiffens.
- You capture every joint that your pole fixes to the ground, and each scores its level.
- The game ends when a joint on level 6 is fixed, and the highest score wins.
- Type `start` to play again. The first move passes on with each game at a site.

This is the position after `a0 a1`, `b0 a1`, `a1 b2`, `b2 c2`, `c2 d2`, `d2 e1`, `b2 c1`, `c1 c2`,
`c1 d2`, `c0 c1` and `e0 e1`. Thin poles and `( )` joints sway, and `#` poles are fixed.

     2   +    ( )---( )---( )    +     [A] ann 0
             /   \   |   /   \         [B] bob 1
           /       \ | /       \       Freedom left: 49
     1  [B]    +    ( )    +    ( )
         # #         |           |
         #   #       |           |
     0  =O=====O=====O=====O=====O=
         a     b     c     d     e

Then one brace, `d0 c1`, holds all of it still:

    bob lashed d0 c1 and captured c1 e1 b2 c2 d2 for 8 points!

## What's proved, checked and tested
**Proved,** with "fixed" meaning what the pebble game says:
- Which joints are fixed depends only on the poles present, and not on their order.
- A move gives its builder exactly the joints that are fixed after it and weren't before. A captured
  joint never changes hands.
- A move is accepted just when the game isn't over, it's that seat's turn and the pole fits. One
  that's refused changes nothing. Deciding whether a pole fits or a game is over, and finding a
  player's seat, are only tested.
- The turn is never with a builder who has left, while any builder remains.
- Nobody opens two games in a row at a site. Each is opened by the builder nearest the front who
  didn't open the last, and others who join or leave can't take that go away. The order of those
  behind, and that a site is kept until its last builder goes, are only tested.

**Checked on every move:** a pole that removes no freedom fixes nothing, and so captures nothing,
and no pole loosens a fixed joint. If either failed, the move would be dropped and its sender
disconnected.

**Only tested:**
- That the pebble game is right about what can move. It's compared with a model that solves the
  frame's equations of motion, on every frame in a small corner, on random frames and in whole games.
- Scores, winners, the picture, and that there's always a move to play.
- The server: names, sites, dismissing a staller, races between players, and 100 games at once.

## The code
| In src/ | What it has |
|-|-|
| grid, pebbles | joints and poles, and the pebble game |
| scaffold, game | where a pole may go, and turns, captures and scores |
| picture, news | what builders are shown |
| command, site, hall | what they can type, one group of builders, and the state that all share |
| talk, main | one connection, and the listener |
