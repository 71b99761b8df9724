# Lash It Rigid

A game for two to four builders, served over TCP. You take turns lashing bamboo poles to a floppy
scaffold, and capture every joint that your pole finally holds still.

    stet build
    tmp/main --listen 127.0.0.1:9000

Each player connects with a line-by-line client, such as `nc 127.0.0.1 9000`, and gives a name.
Everyone types `join pagoda` (any word names a site), and then one of them types `start`. A move is
a pole's two ends, as in `a0 b1`. `help` lists the commands, and `rules` explains the game. There
are no passwords, and nothing is saved.

Sites are public. Anyone may join one that has room, and none is unlisted. A site takes at most ten
newcomers in any minute, counting each `join` and `hire`, whoever sent it. So a stranger can use up a
site's newcomers, just as they can fill its places.

To talk to the people at your site, type `say` and up to 200 plain ASCII characters, as in
`say Good luck!`. Remarks aren't kept. You may make five in any ten seconds. After that, or if
someone there is far behind on their news, you're asked to try again in a moment.

While you read at least 1,000 bytes a second, nothing that others type can disconnect you, or leave
you over a minute behind on your news. The server can't tell a slower reader from one who has
stopped.

To play alone, or to fill a place, type `hire apprentice` or `hire master` at a site. An apprentice
takes the most points that it can, and a master also weighs what it leaves the next builder. Each
moves one to two seconds into its turn. `fire master-1` sends one away between games, and they all go
when the site's last person does.

## The game
- The grid has columns a to e, and levels 0 (the ground) to 6. A pole joins two joints that are next
  to each other: across, up or diagonally.
- A pole has to touch the scaffold or the ground, and can't join two fixed joints. It can reach one
  level above the highest fixed joint, so the scaffold rises as it stiffens.
- You capture every joint that your pole fixes to the ground, and each scores its level.
- The game ends when a joint on level 6 is fixed, and the highest score wins.
- Type `start` to play again. Whoever lashes a game's first pole has opened it, and the next game at
  that site starts with someone else's turn. A game that's given up with no pole doesn't count.

This is the position after `a0 a1`, `b0 a1`, `a1 b2`, `b2 c2`, `c2 d2`, `d2 e1`, `b2 c1`, `c1 c2`,
`c1 d2`, `c0 c1` and `e0 e1`. Thin poles and `( )` joints sway, and `#` poles are fixed.

     2   +    ( )---( )---( )    +     [A] ann 0
             /   \   |   /   \         [B] bob 1
           /       \ | /       \       Freedom left: 49
     1  [B]    +    ( )    +    ( )
         # #         |           |
         #   #       |           |
     0  =O=====O=====O=====O=====O=
         a     b     c     d     e

Then one brace, `d0 c1`, holds all of it still:

    bob lashed d0 c1 and captured c1 e1 b2 c2 d2 for 8 points!

## What's proved and what's tested
### Proved
**The scaffold.** "Fixed" and "freedom" mean what Laman's count says: a group of n joints is rigid
when 2n - 3 useful poles join them (src/counting.stet).
- The pebble game gives just the count's answers, for any poles.
- Which joints are fixed depends only on the poles present, and not on their order.
- No pole loosens a joint or removes more than one freedom. One that removes none fixes nothing, and
  so captures nothing.

**A game.**
- The joints that have an owner are just those that are fixed above the ground. A move gives its
  builder exactly the ones that it fixed, and a captured joint never changes hands.
- A score is the sum of the levels of that builder's joints. The winners are those with the best
  score among the builders who haven't left.
- A game is over just when a joint on level 6 is fixed, or fewer than two builders are present.
- After a move, or when the builder who has the turn leaves, the turn goes to the next builder who is
  present. Leaving keeps the scaffold, the owners and the other builders as they were.

**Sites.** A player's *outbox* holds the news that the server has yet to send them.
- A move is accepted just when its sender's game is under way, it's their turn and the pole fits by
  the rules above. It's played in their own seat.
- The news of a move is made from just the joints whose owner changed, and the points by which the
  mover's score rose. It goes once into the outbox of each person at that site, unless they have
  quit or it overflows their outbox, and into nobody else's.
- A command that's refused changes no site and no player, and no command changes any site but the one
  that its sender is at or is joining.
- A dismissal is granted just when another builder at the site has had the turn for five minutes, and
  that's the builder who goes. The five minutes begin again with a new game, a move, or the leaving
  of the builder whose turn it was, and with nothing else.
- Each player is listed by just the site that they're at, and a site lasts just until its last
  person goes, taking its game and its computer builders with it. A game never waits for someone who
  has left it or disconnected.
- A site's last opener is whoever last lashed a game's first pole there. Nothing else changes that
  while the site stays open: not a start, a refused move, or anyone's coming or going.
- Builders stand in a line, which newcomers join at the back. The one nearest the front who isn't the
  last opener is *due*, and a game starts with their turn. They stay due until they lash a first pole
  or leave, whatever the others do.
- Nobody opens two games in a row at a site that has stayed open, unless the builder who was to begin
  the second left or was dismissed before its first pole.
- A player who isn't at a site can join one just when it has room, has no game under way, has no
  builder with more than 32 KB in their outbox, and has some of its ten newcomers a minute left.
- Each accepted join or hiring uses up one of those, even the join that opens the site, and nothing
  else does. Using them up never stops anyone from moving, starting, dismissing or leaving.
- The directory that `sites` reads has just the sites with room, in order of name, each with its
  builders as they now stand. Making the answer from it is only tested.

**Computer builders.**
- Hiring is accepted from someone at a site just when a newcomer could join it, and puts a builder of
  that kind at the back. Firing is accepted just for a computer builder at the sender's site, with no
  game under way, and counts as its leaving.
- A computer builder lashes only on its own turn, once that has lasted a second. Its pole is one that
  a person could have lashed, and is played and announced as theirs would be. No pole that they could
  have lashed is better by its kind's measure.
- Once its turn has lasted 1.1 seconds, the pole that it chooses can't be refused. If the position or
  the turn has changed while it was choosing, that pole changes nothing. That it does move, and in
  time, is only tested.

**Talk.**
- A line whose first word is `say` is never read as a move or another command. Tidying the remark,
  and refusing just those that are empty, too long or not plain, are only tested.
- A remark that passes those checks is accepted just when its speaker is at a site and has some of
  their five remarks in ten seconds left, and it would leave no outbox there with more than 32 KB. So
  it never overflows one.
- A new connection has all five. Each of its own accepted remarks uses up one, and nothing else does.
  Using them up never stops any other command.
- It goes once into the outbox of each person then at that site, unless their connection is ending,
  and into nobody else's.
- It's one line of printable ASCII: the speaker's name, " says: " and the remark.
- It changes no site, game or turn's clock, and takes nobody away from their site.

### Where the proofs stop
- They're about calls that return. That the pebble search ends, and that nothing panics, are only
  tested. A panic would drop that command and disconnect its sender. A computer builder's move would
  be logged and tried again.
- Apart from telling `say` from other commands, they begin once a line has been read, with a name, a
  command and a time. They take on trust that Stet's `shared_state` keeps the players and sites
  unchanged from one command to the next.
- They end at the outbox, and say nothing of the words in it, except for a remark's.
- They don't say that news arrives in time, or that a player stays connected.
- Remarks and newcomers are counted by Stet's `rate_limit.Window`. That each stops counting after
  just ten seconds or a minute is only tested here.

No rule of the game is left to a check at run time.

### Only tested
- That Laman's count, with the ground made of triangles, is right about what can move. The pebble
  game is compared with a model that solves the frame's equations of motion, on every frame in a
  small corner, on random frames and in whole games.
- The words for captures, points, scores, turns and winners. Random games are played against the
  server, and compared with a plain referee that uses that model.
- The picture, whose every joint and pole is compared with the referee's in random games.
- Which joints are next to each other.
- That there's always a move to play, and which reason a refusal gives.
- That the other players' moves, comings and goings can't overflow a builder's outbox, which would
  disconnect them.
- That the two limits keep a reader of 1,000 bytes a second connected, and within a minute of the
  news. It's tried on random floods, on the worst that we could think of, and on real sockets.
- That no command gets much slower with 3,000 sites open, and that a master moves in time while they
  all ask for `sites` ten times a second.
- How the other builders line up behind the one who is due when a game starts, and that a site which
  has closed remembers nothing.
- That a computer builder does move within two seconds, whoever comes or goes, and with 50 sites
  playing against masters on the built server.
- That it picks evenly among its best poles, and the number in its name.
- Reading names and commands, passing on the right name and time, noticing a disconnection, sending
  the outbox, races between players, and 100 games at once.

## The code
| In src/ | What it has |
|-|-|
| grid, pebbles | joints and poles, and the pebble game |
| scaffold, game | where a pole may go, and turns, captures and scores |
| computer, autoplay | how a computer builder chooses, and the task that makes its moves |
| picture, news | what builders are shown |
| command, site, hall | what they can type, one group of builders, and the state that all share |
| directory | the sorted tree that holds the list of sites |
| session, main | one connection, and the listener |
| counting, hall_rules | the terms that the pebble game's claims and the hall's are written in |
| proofs/ | lemmas |
| mechanics.tests, referee.tests | plain models of what can move, and of a game |
