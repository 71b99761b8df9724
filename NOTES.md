# Notes

## Rules that must always hold
1. A joint is captured once, by the move that first fixes it to the ground.
2. A pole that removes no freedom captures nothing.
3. Which joints are fixed depends only on the poles present, whatever order they were added in.
4. A joint is called fixed exactly when it can't move, and the picture shows which ones still sway.
5. My score is the sum of the heights of the joints that I captured.
6. Nobody plays out of turn, and a move that's refused changes nothing.
7. A builder who leaves or stalls can't hold up everyone else's game, and nor can a computer
   builder, whoever comes or goes.
8. At a site that has stayed open, no game starts with the last opener's turn. When I'm due to open,
   I stay due until I lash a game's first pole or leave, however the others come, go and start
   games.
9. While I read at least 1,000 bytes a second, nothing that others type, on however many
   connections, disconnects me or leaves me over a minute behind on my news.
10. A computer builder plays by my rules: one pole on its own turn, which I could have lashed in its
    place, and none was better by its kind's measure.
11. No site, game or computer builder outlasts the last person there.
12. My remark is heard only by the people then at my site, as one line of plain text under my own
    name. Whatever its words, it's never a move or a command, and changes no site or game.
13. Only my own accepted remarks count against my talk, and neither that limit nor the one on
    newcomers ever stops me from moving, starting, dismissing or leaving.
14. Other people's asking for the list of sites doesn't make my computer builder late.

## Other rules that a player would notice
### Games
- A pole that removes no freedom may be played. "Freedom left" counts the whole grid: 60 at first,
  two for each joint above the ground.
- A joint that's lashed to two fixed joints is fixed, even if the three are drawn in a straight
  line.
- Nobody can join or watch a game that's under way.
- A builder who leaves, disconnects or is dismissed can't come back to that game. They keep their
  joints, but can't win. If only one builder is left, that one wins whatever the score. Otherwise
  builders who share the best score tie.
- There's no passing, and no limit on a turn. Any other person at the site may `dismiss` a staller,
  which counts as leaving. The five minutes begin again with a new game, a move, or the leaving of
  the builder whose turn it was, and nothing else.

### Who opens
- The builders at a site stand in the line that "Builders here" shows. Whoever joins, joins again or
  is hired goes to the back.
- The *last opener* is whoever last lashed a game's first pole there, however that game ended. They
  are known by name, even after disconnecting or being fired, until the site closes. The builder who
  is *due* is the one nearest the front who isn't the last opener.
- When a game starts, whoever typed `start`, a last opener who is at the front goes to the back. The
  game is played in that order, lettered from A, and the order stays if it's given up.
- If the builder who has the turn goes before the first pole, it passes to the next, even if that's
  the last opener. Only then can someone open two games in a row.

### Sites and connections
- A name, of a person or a site, is 1 to 16 ASCII letters or digits, and case is ignored. A person's
  name is free again when they disconnect.
- A site closes when its last person goes, even during a game, and then remembers nothing.
- `sites` shows the first 20 sites, by name, that have room and no game under way. It's always up
  to date, and may be asked for as often as anyone likes.
- A connection is closed after an hour in which it sends nothing (a blank line will do), after a
  line of more than 4,096 bytes, when it has been backed up for a minute, or when more than 64 KB of
  news is waiting for it.

### Talk
- Anyone at a site may `say` a remark at any time. The people there, the speaker included, hear one
  line, "ann says: Good luck!", with no picture. Computer builders neither talk nor listen.
- The remark is all that follows the word `say`, and keeps its case. Each run of spaces or tabs in
  it becomes one space, and none is left at either end.
- It's then refused for the first of these: it's empty, it has anything but ASCII from space to `~`
  (even a stray carriage return or form feed), it has over 200 characters, the speaker is at no
  site, someone there has a backlog, or the speaker is too fast. Only the speaker hears a refusal.

### Floods
- A person's *backlog* stops a `join` or a `hire` at their site while over 32 KB of news is waiting
  for them, and stops a remark that would leave over 32 KB waiting. The sender is told to try again
  in a moment. So the others can't pile up 64 KB even for a very slow reader.
- The limits on remarks and newcomers are the last reasons given for a refusal. Each counts only
  what was accepted, and stops counting it when it's exactly ten seconds or a minute old.
- Remarks are counted for as long as a connection lasts, whichever sites it leaves or joins. The
  join that opens a site counts as one of its newcomers.

### Computer builders
- Any person at a site may `hire` one. That's refused whenever a newcomer's `join` would be, in the
  same words. Its name is its kind, a hyphen, and the lowest number from 1 that none of that kind
  there has.
- Any person at the site may `fire` it, except during a game. That counts as its leaving, but the
  site hears only who fired it.
- An apprentice lashes a pole that captures the most points. A master lashes one of the greatest
  worth: the points that it captures, less the most that the next builder could then capture with
  one pole. Nothing is subtracted if it ends the game. Both choose at random among the best.
- It lashes one to two seconds after its turn begins, even with 50 sites playing against masters.
  Nothing that's typed hurries it or puts it off, and nor does another builder's leaving.
- It counts as a builder everywhere, and stays for the next game. It never starts a game, dismisses
  anyone or leaves by itself. A `dismiss` on its turn is answered as on anyone's.
