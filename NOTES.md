# Notes

## Open questions about the spec
None.

## Rules that must always hold
1. A joint is captured once, by the move that first fixes it to the ground.
2. A pole that removes no freedom captures nothing.
3. Which joints are fixed depends only on the poles present, whatever order they were added in.
4. A joint is called fixed exactly when it can't move, and the picture shows which ones still sway.
5. My score is the sum of the heights of the joints that I captured.
6. Nobody plays out of turn, and a move that's refused changes nothing.
7. A builder who leaves or stalls can't hold up everyone else's game.
8. At a site that has stayed open, no game starts with the turn of the builder who last lashed a
   first pole there. So nobody opens two games in a row, unless the turn passes to them because the
   builder who had it left or was dismissed before the first pole.
9. When I'm due to open, I stay due until I lash a game's first pole or leave the site, however the
   others come, go and start games. Being dismissed counts as leaving.
10. While I keep reading, no command of another player's can get me disconnected.

## Other rules that a player would notice
- The scaffold rises as it stiffens: a pole may reach one level above the highest fixed joint.
- A useless pole may be played, unless both of its ends are already fixed.
- A game ends when a joint on the top level is fixed.
- Exact angles never count. A joint that's lashed to two fixed joints is fixed even if the three are
  drawn in a straight line.
- A name, of a player or a site, is 1 to 16 ASCII letters or digits, and case is ignored. A player's
  name is free again when they disconnect.
- Sites are public. Anyone may join one that has room, with no limit on how often, and none is
  unlisted.
- Any builder at a site may start its game. Nobody can join or watch while it's under way.
- The builders at a site stand in the order that "Builders here" shows. Whoever joins, or joins
  again, goes to the back.
- A game is opened by the builder who lashes its first pole, whatever their letter. From that move
  on they are the site's last opener, however the game ends. A game that ends with no pole wasn't
  opened, so the last opener stays who it was, or nobody. A refused move isn't a pole.
- The builder who is due to open is the one nearest the front who isn't the last opener.
- When a game starts, the builder at the front goes to the back if they are the last opener. The
  game is played in that order, lettered from A, and the order stays if the game is given up. It
  makes no difference who types `start`, and a refused `start` changes nothing.
- The last opener keeps no place that they rejoined at. If they're at the front when a game starts,
  they go to the back. Rule 9's promise is only to the builder who is due.
- If the builder who has the turn leaves or is dismissed before the first pole, the turn passes to
  the next builder, even if that's the last opener.
- The last opener is known by name, also after disconnecting. A site that everyone has left
  remembers nothing.
- A builder who leaves or disconnects can't come back to that game. They keep their joints, but
  can't win. If only one builder is left, that one wins whatever the score.
- Builders who share the best score tie.
- There's no passing, and no limit on a turn. But once a turn has taken five minutes, any other
  builder at the site may `dismiss` the staller, which counts as leaving. The five minutes begin
  again with a new game, a move, or the leaving of the builder whose turn it was, and nothing else.
- "Freedom left" counts the whole grid: 60 at first, two for each joint above the ground.
- `sites` shows the first 20 sites, by name, that have room and no game under way.
- While more than 32 KB of news is waiting for a builder, whoever tries to join their site is told
  to try again in a moment.
- A connection is closed after an hour in which it sends nothing (a blank line will do), after a
  line of more than 256 bytes, when it has been backed up for a minute, or when more than 64 KB of
  news is waiting for it.
