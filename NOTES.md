# Notes

## Open questions about the spec
None.

## Rules that must always hold
1. A joint is captured once, by the move that first fixes it to the ground.
2. A pole that removes no freedom captures nothing.
3. Which joints are fixed depends only on the poles present, whatever order they were added in.
4. A joint is called fixed exactly when it can't move, and the picture shows which ones still sway.
5. My score is the sum of the heights of the joints that I captured.
6. Nobody plays out of turn, and a move that's refused changes nothing.
7. A builder who leaves or stalls can't hold up everyone else's game.
8. At a site that has stayed open, no game starts with the turn of the builder who last lashed a
   first pole there. So nobody opens two games in a row, unless the turn passes to them because the
   builder who had it left or was dismissed before the first pole.
9. When I'm due to open, I stay due until I lash a game's first pole or leave the site, however the
   others come, go and start games. Being dismissed counts as leaving.
10. While I read at least 1,000 bytes a second, nothing that others type, on however many
    connections, disconnects me or leaves me over a minute behind on my news.
11. A computer builder plays by my rules: one pole on its own turn, which I could have lashed in its
    place, and none was better by its kind's measure.
12. A game is never left waiting for a computer builder, whoever comes or goes.
13. No site, game or computer builder outlasts the last person there.
14. My remark is heard only by the people then at my site, as one line of plain text under my own
    name.
15. Talking is never a move or a command, whatever the words, and changes nothing about a site or
    its game.
16. Only my own accepted remarks count against my talk, and neither that limit nor the one on
    newcomers ever stops me from moving, starting, dismissing or leaving.
17. Other people's asking for the list of sites doesn't make my computer builder late.

## Other rules that a player would notice
- The scaffold rises as it stiffens: a pole may reach one level above the highest fixed joint.
- A useless pole may be played, unless both of its ends are already fixed.
- A game ends when a joint on the top level is fixed.
- Exact angles never count. A joint that's lashed to two fixed joints is fixed even if the three are
  drawn in a straight line.
- A name, of a person or a site, is 1 to 16 ASCII letters or digits, and case is ignored. A person's
  name is free again when they disconnect.
- Sites are public. Anyone may join one that has room, and none is unlisted.
- A `join` or a `hire` is refused if that site has accepted ten of them, counted together, in the
  last minute, whoever sent them. The join that opened the site counts. One that's exactly a minute
  old no longer does, and a refused one never does. Any other reason to refuse it is given first.
- Any builder at a site may start its game. Nobody can join or watch while it's under way.
- The builders at a site stand in the order that "Builders here" shows. Whoever joins, or joins
  again, goes to the back.
- A game is opened by the builder who lashes its first pole, whatever their letter. From that move
  on they are the site's last opener, however the game ends. A game that ends with no pole wasn't
  opened, so the last opener stays who it was, or nobody. A refused move isn't a pole.
- The builder who is due to open is the one nearest the front who isn't the last opener.
- When a game starts, the builder at the front goes to the back if they are the last opener. The
  game is played in that order, lettered from A, and the order stays if the game is given up. It
  makes no difference who types `start`, and a refused `start` changes nothing.
- The last opener keeps no place that they rejoined at. If they're at the front when a game starts,
  they go to the back. Rule 9's promise is only to the builder who is due.
- If the builder who has the turn leaves or is dismissed before the first pole, the turn passes to
  the next builder, even if that's the last opener.
- The last opener is known by name, also after disconnecting. A site closes when its last person
  goes, even during a game, and then remembers nothing.
- A builder who leaves or disconnects can't come back to that game. They keep their joints, but
  can't win. If only one builder is left, that one wins whatever the score.
- Builders who share the best score tie.
- There's no passing, and no limit on a turn. But once a turn has taken five minutes, any other
  builder at the site may `dismiss` the staller, which counts as leaving. The five minutes begin
  again with a new game, a move, or the leaving of the builder whose turn it was, and nothing else.
- "Freedom left" counts the whole grid: 60 at first, two for each joint above the ground.
- `sites` shows the first 20 sites, by name, that have room and no game under way. It's always up
  to date, and may be asked for as often as anyone likes.
- While more than 32 KB of news is waiting for a builder, whoever tries to join their site, or to
  hire there, is told to try again in a moment. So even a reader who is too slow for rule 10 can't
  have more than 64 KB piled up by the others.
- A connection is closed after an hour in which it sends nothing (a blank line will do), after a
  line of more than 4,096 bytes, when it has been backed up for a minute, or when more than 64 KB of
  news is waiting for it.

### Talk
- Anyone at a site may `say` a remark at any time. The people there, the speaker included, hear one
  line, "ann says: Good luck!", with no picture. Computer builders neither talk nor listen.
- The remark is all that follows the word `say`, and keeps its case. Each run of spaces or tabs in it
  becomes one space, and none is left at either end.
- It's then refused for the first of these: it's empty, it has anything but ASCII from space to `~`
  (even a stray carriage return or form feed), it has over 200 characters, or the speaker is at no
  site. Only the speaker hears a refusal.
- Next, it's refused if it would leave more than 32 KB of news waiting for anyone at the site. It
  never skips them, and the speaker is told to try again in a moment.
- Last, it's refused as "too fast" if five of the speaker's were accepted in the last ten seconds.
  One that's exactly ten seconds old no longer counts, and a refused one never does. The count lasts
  as long as their connection, whichever sites they leave or join.
- Remarks aren't kept, so whoever joins later doesn't hear them.

### Computer builders
- Any person at a site may `hire apprentice` or `hire master`. That's refused whenever a newcomer's
  `join` would be, in the same words. The new builder takes one of the four places, at the back.
- Its name is its kind, a hyphen, and the lowest number from 1 that none of that kind there has.
- Any person at the site may `fire` it, except during a game. That counts as its leaving, but the
  site hears only who fired it.
- An apprentice lashes a pole that captures the most points. A master lashes one of the greatest
  worth: the points that it captures, less the most that the next builder could then capture with
  one pole. Nothing is subtracted if it ends the game.
- Both consider every pole that a person could lash, and choose at random among the best.
- It lashes one to two seconds after its turn begins, even with 50 sites playing against masters.
  Nothing that's typed hurries it or puts it off, and nor does another builder's leaving.
- It counts as a builder everywhere, and stays for the next game. It can be due to open, and be the
  last opener, known by its name even after it's fired.
- It never starts a game, dismisses anyone or leaves by itself. A `dismiss` on its turn is answered
  as on anyone's, with the time that it has left.
- A game goes on without a person who leaves or is dismissed, so long as another person is there.
