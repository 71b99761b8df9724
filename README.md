# Lash It Rigid

Lash It Rigid is a game for two to four builders, who may be people or computers. You take turns
lashing bamboo poles to a floppy scaffold, and capture every joint that your pole finally holds
still. This program is the server that they play on.

## Run it and play
Build the server and start it:

    stet build
    tmp/main --listen 127.0.0.1:9000

Each player connects with a line-by-line client, such as `nc 127.0.0.1 9000`. There are no
passwords, and nothing is saved. Here ann plays a computer builder, as far as the first capture. She
types the lines that are marked with `>`, without that mark.

    Welcome to Lash It Rigid. What's your name?
    > ann
    Hello, ann. You can type:

    sites       list the sites that have room
    join SITE   join a site, or open it if it's new
    hire KIND   add a computer builder: hire apprentice (takes the most points
                that it can), or hire master (looks one move ahead)
    fire NAME   send a computer builder away, as in: fire master-1
    start       start a game with the 2 to 4 builders at your site
    a0 b1       lash a pole between two joints (or: lash a0 b1)
    board       draw the scaffold again
    dismiss     send away a builder who has spent 5 minutes on a turn
    say REMARK  talk to the people at your site, as in: say good luck
    leave       leave your site, and give up any game
    rules       explain the game and its picture
    help        show this list
    quit        disconnect

    > join pagoda
    ann joined. Builders here: ann. Wait for another, or type: hire apprentice
    > hire apprentice
    ann hired apprentice-1. Builders here: ann, apprentice-1. Type start to play.
    > start
    A new game! Lash a pole by naming its ends, as in: a0 b1
     1   +     +     +     +     +     [A] ann 0
                                       [B] apprentice-1 0
                                       Freedom left: 60
     0  =O=====O=====O=====O=====O=
         a     b     c     d     e
    It's ann's turn.
    > a0 a1
    ann lashed a0 a1.
     1  ( )    +     +     +     +     [A] ann 0
         |                             [B] apprentice-1 0
         |                             Freedom left: 59
     0  =O=====O=====O=====O=====O=
         a     b     c     d     e
    It's apprentice-1's turn.
    apprentice-1 lashed b0 a1 and captured a1 for 1 point!
     2   +     +     +     +     +     [A] ann 0
                                       [B] apprentice-1 1
                                       Freedom left: 58
     1  [B]    +     +     +     +
         # #
         #   #
     0  =O=====O=====O=====O=====O=
         a     b     c     d     e
    It's ann's turn.

Her upright pole could still swing, and the apprentice's brace made a triangle of it.

To play with friends, all join the same site, and then one of you types `start`. What you `say` is
heard by the people at your site, and may have up to 200 plain ASCII characters.

## The rules
- The grid has columns a to e, and levels 0 (the ground) to 6. A pole joins two joints that are next
  to each other: across, up or diagonally.
- Poles swivel at their ends, so a square sways and a triangle holds. A joint that can't move is
  *fixed*.
- A pole has to touch the scaffold or the ground, and can't join two fixed joints. It can reach one
  level above the highest fixed joint, so the scaffold rises as it stiffens.
- You capture every joint that your pole fixes to the ground, and each scores its level.
- The game ends when a joint on level 6 is fixed, and the highest score wins. Type `start` to play
  again, and someone else will go first.

In the picture, `( )` joints and thin poles sway, `#` poles are fixed, and `[B]` is a joint that
builder B captured. One pole can fix joints that are far from it. This is the position after
`a0 a1`, `b0 a1`, `a1 b2`, `b2 c2`, `c2 d2`, `d2 e1`, `b2 c1`, `c1 c2`, `c1 d2`, `c0 c1` and `e0 e1`:

     2   +    ( )---( )---( )    +     [A] ann 0
             /   \   |   /   \         [B] bob 1
           /       \ | /       \       Freedom left: 49
     1  [B]    +    ( )    +    ( )
         # #         |           |
         #   #       |           |
     0  =O=====O=====O=====O=====O=
         a     b     c     d     e

Then one brace, `d0 c1`, holds all of it still:

    bob lashed d0 c1 and captured c1 e1 b2 c2 d2 for 8 points!

[NOTES.md](NOTES.md) has the finer rules.

## Strangers and floods
Sites are public. Anyone may join one that has room, and none is unlisted. Two limits keep anyone
from burying you in news:
- You may make five remarks in any ten seconds.
- A site takes ten newcomers in any minute, counting each `join` and `hire`, whoever sent it. So a
  stranger can use up your site's newcomers, just as they can fill its places.

While you read at least 1,000 bytes a second, nothing that others type can disconnect you, or leave
you over a minute behind on your news. The server can't tell a slower reader from one who has
stopped.

## What is proved and what is only tested
Stet's prover checks these for every input:
- **The scaffold.** The pebble game finds just the fixed joints and the freedom that Laman's count
  gives, whatever order the poles came in. A pole that removes no freedom captures nothing.
- **A game.** A joint is captured once, by the move that fixes it. A move is accepted just when it's
  your turn and the pole fits. Turns, scores, the end and the winners follow the rules.
- **Sites.** Joining, hiring, firing, starting and dismissing are each accepted just when the rules
  allow, and touch no other site. A refused command changes nothing. No game starts with the turn of
  whoever last lashed a first pole there, or waits for someone who has gone. A site closes with its
  last person.
- **Computer builders.** One lashes only after a second of its own turn, and only a pole that you
  could have lashed and that is best by its kind's measure. No two builders at a site share a name.
- **News and talk.** A move or a remark is queued once for each person at that site whose connection
  isn't ending, and for nobody else. A remark is one plain line under its speaker's name, and is
  never a command. Only your own accepted remarks count against your talk.

The proofs cover calls that return, from a command that has been read to the news that is queued.
They trust Stet's `shared_state` to hold the state between commands. These are only tested:
- Laman's count is right about what can move, as a model that solves the equations of motion agrees.
- The picture and the words are right, as a plain referee agrees in random games.
- Lines are read correctly, neighboring joints are known, and each refusal gives the right reason.
- The list of sites reads correctly, and the builders behind the opener line up in order.
- The pebble search ends, there is always a move to play, and nothing panics.
- A computer builder picks evenly among its best poles, and moves within two seconds.
- The two limits last just ten seconds and a minute, and keep the promise to a slow reader.
- The server copes with races, disconnections, 100 games at once and 3,000 open sites.

To check it all, run `stet prove --thorough` and then `stet test --thorough --scripts`.

## The code
A module's own tests are beside it, in a .tests file of the same name.

| In src/ | What it has |
|-|-|
| grid, pebbles | joints and poles, and the pebble game |
| counting | Laman's count, which the pebble game's claims are written in |
| naming, builder | names, and whether a builder is a person or a computer |
| scaffold, game | where a pole may go, and turns, captures and scores |
| computer, autoplay | how a computer builder chooses, and the task that makes its moves |
| picture, news, guide | what builders are shown, including `help` and `rules` |
| command, site | what they can type, and one group of builders |
| hall | the state that all share, and the commands that change it |
| hall/ | its outboxes, checks on floods and list of sites, and the terms of its claims |
| flood_limits | the four limits on floods, and why they are enough |
| directory | the sorted tree that holds the list of sites |
| session, main | one connection, and the listener |
| proofs/ | lemmas, and what follows from the hall's claims |
| scenes/ | tests of what players see, with a file for each subject |
| main.tests, helpers.tests, refusals.tests | what the tests share |
| mechanics.tests, referee.tests | plain models of what can move, and of a game |

The scripts in test/ try the built server on real sockets.
