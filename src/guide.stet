// What `help` and `rules` show.
import ./grid { top_level }
import ./picture
import ./site { patience }

pub const help = """
  sites       list the sites that have room
  join SITE   join a site, or open it if it's new
  hire KIND   add a computer builder: hire apprentice (takes the most points
              that it can), or hire master (looks one move ahead)
  fire NAME   send a computer builder away, as in: fire master-1
  start       start a game with the 2 to 4 builders at your site
  a0 b1       lash a pole between two joints (or: lash a0 b1)
  board       draw the scaffold again
  dismiss     send away a builder who has spent {patience.seconds() / 60} minutes on a turn
  say REMARK  talk to the people at your site, as in: say good luck
  leave       leave your site, and give up any game
  rules       explain the game and its picture
  help        show this list
  quit        disconnect
  """

pub const rules = """
  Take turns lashing poles. A pole joins two joints that are next to each other,
  across, up or diagonally. Poles swivel, so a triangle holds and a square sways.
  You capture every joint that your pole fixes to the ground, however far away,
  and each scores its level. So try not to leave anything one pole from fixed.

  A pole has to touch the scaffold or the ground, and can't join two fixed
  joints. It can reach one level above the highest fixed joint. The game ends
  when a joint on level {top_level} is fixed, and the highest score wins.

  {picture.key}
  """
