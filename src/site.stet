// A site is where a few builders gather, and play one game after another. Each method that changes
// it returns the news for the builders who are then at the site.
part proofs/site

import rate_limit { Window, WindowLimit }
import ./command { Refused, refused }
import ./computer { Choice, Kind, Turn }
import ./game { Entrant, Game, Move, Seat, max_builders, min_builders }
import ./grid { Pole }
import ./naming { Name }
import ./news
import ./scaffold

// A computer builder moves one to two seconds into its turn. This is a little over one, as people
// count from when they hear of the turn, and it leaves the rest for thinking.
const computer_pause = 1100ms

// Each newcomer can bring about 2.5 KB of news, in remarks and pictures. With the limit on talk,
// this keeps all of a site's news under the 1,000 bytes a second that a slow reader takes.
const newcomer_limit = WindowLimit { n: 10, per: 1m }

// `builders` are the people and computers who are here now, and `game` is the latest, which may be
// over.
// `last_opener` is whoever last lashed a game's first pole here, and may have left since.
// `newcomers` counts the joins and hirings that were accepted.
pub type Site {
  pub readonly builders: List<Text> = [],
  game: Game? = none,
  last_opener: Text? = none,
  turn_began: MonotonicTime,
  newcomers: Window = Window(),
}
  claim @newcomers.is_well_formed(newcomer_limit)
  claim @builders.size <= max_builders and @builders.all_distinct(name => name)
  claim every name in @builders { is_person(name) != is_computer(name) }

  // The builders at the site are just those who are still in its game, until that ends.
  claim if @game is some(game) { game.entrants.all_distinct(entrant => entrant.name) }
  claim if @game is some(game) and not game.is_over() {
    (every entrant in game.entrants {
      entrant.has_left == not @builders.any(name => name == entrant.name)
    })
      and every name in @builders {
        any entrant in game.entrants { entrant.name == name }
      }
  }

  // Until the first pole, the builders stand in the order of their seats, and the turn is with the
  // one at the front. The first seat isn't the last opener's.
  claim if @game is some(game) and not game.is_over() and game.scaffold.poles.is_empty() {
    @builders == names_present(game.entrants)
      and (every seat in 0..game.turn { game.entrants[seat].has_left })
      and game.entrants[0].name != @last_opener
  }

  // Only a pole changes who opened last.
  claim every method except [lash] { @last_opener == old @last_opener }

  // Only a join or a hiring counts as a newcomer, and nothing wipes the count.
  claim every method except [join, hire, admit] { identical(@newcomers, old @newcomers) }

  // Whatever the others do, the builder who is due to open stays so until they open or leave.
  claim every method {
    if (old self).due_to_open() is some(due) and @builders.has(due) {
      @due_to_open() == due or @last_opener == due
    }
  }

pub spec fn is_person(name: Text) -> Bool { Name.of(name) is not none }

pub spec fn is_computer(name: Text) -> Bool { computer.kind_of(name) is not none }

pub fn Site.new(now: MonotonicTime) -> Site { Site { turn_began: now } }

// Whether a game is under way, and waiting for this builder.
pub spec fn Site.is_turn_of(self, name: Text) -> Bool {
  @game is some(game) and not game.is_over() and game.entrants[game.turn].name == name
}

fn Site.is_playing(self) -> Bool { @game is some(game) and not game.is_over() }

spec fn names_present(entrants: [Entrant]) -> [Text] {
  entrants.filter(entrant => not entrant.has_left).map(entrant => entrant.name)
}

spec fn Site.awaits_first_pole(self) -> Bool {
  @game is some(game) and not game.is_over() and game.scaffold.poles.is_empty()
}

// Returns the builder nearest the front who isn't the last opener.
spec fn Site.due_to_open(self) -> Text? { @builders.first_where(name => name != @last_opener) }

pub fn Site.people(self) -> List<Name> {
  claim every name: Name { result.has(name) == @builders.has(name) }
  claim result.all_distinct(name => name)

  @builders.filter_map(name => Name.of(name))
}

pub fn Site.has_room(self) -> Bool { @builders.size < max_builders and not @is_playing() }

// How many more newcomers it may take now, of ten in any minute.
pub spec fn Site.newcomers_left(self, now: MonotonicTime) -> Int {
  @newcomers.remaining(WindowLimit { n: 10, per: 1m }, now)
}

pub spec fn Site.allows_joining(self, now: MonotonicTime) -> Bool {
  not @is_playing() and @builders.size < 4 and @newcomers_left(now) > 0
}

pub spec fn Site.is_after_joining(self, before: Site, name: Text, now: MonotonicTime) -> Bool {
  @builders == before.builders + [name]
    and @newcomers_left(now) == before.newcomers_left(now) - 1
    and identical(@game, before.game)
    and @last_opener == before.last_opener
    and @turn_began == before.turn_began
}

// allow(slow-guard): a site has at most four builders, and the news lists them all anyway.
pub fn Site.join(edit self, name: Name, now: MonotonicTime) -> Text fails Refused {
  require not @builders.has(name)
  claim succeeds == (old self).allows_joining(now)
  claim if fails { identical(self, old self) } else { @is_after_joining(old self, name, now) }

  @admit(name, now)
  "{name} joined. {@roll_call()}"
}

pub spec fn Site.is_after_hiring(self, before: Site, kind: Kind, now: MonotonicTime) -> Bool {
  @builders.last() is some(name)
    and computer.kind_of(name) == kind
    and @is_after_joining(before, name, now)
}

pub fn Site.hire(edit self, hirer: Name, kind: Kind, now: MonotonicTime) -> Text fails Refused {
  claim succeeds == (old self).allows_joining(now)
  claim if fails { identical(self, old self) } else { @is_after_hiring(old self, kind, now) }

  name = kind.free_name(@builders)
  @admit(name, now)
  "{hirer} hired {name}. {@roll_call()}"
}

fn Site.admit(edit self, name: Text, now: MonotonicTime) fails Refused {
  proved require not @builders.has(name) and is_person(name) != is_computer(name)
  claim succeeds == (old self).allows_joining(now)
  claim if fails { identical(self, old self) } else { @is_after_joining(old self, name, now) }

  if @is_playing() { fail game_under_way() }
  if not @has_room() { fail refused("That site is full.") }
  if @newcomers.remaining(newcomer_limit, now) == 0 {
    fail refused("That site has had too many newcomers. Try again in a minute.")
  }

  _ = @newcomers.try_take(newcomer_limit, now)
  @builders.push(name)
}

fn Site.roll_call(self) -> Text {
  advice = if @builders.size < min_builders {
    "Wait for another, or type: hire apprentice"
  } else {
    "Type start to play."
  }

  "Builders here: {@builders.join(", ")}. {advice}"
}

// Whether this builder has gone, from their own seat too if a game was under way. The clock only
// starts again if the turn was theirs.
pub spec fn Site.is_after_leaving(self, before: Site, name: Text, now: MonotonicTime) -> Bool {
  @builders == before.builders.filter(other => other != name)
    and @last_opener == before.last_opener
    and @turn_began == (if before.is_turn_of(name) { now } else { before.turn_began })
    and if before.game is some(was) and not was.is_over() {
      @game is some(game) and any seat: Seat {
        game.is_after_leaving(was, seat) and was.entrants[seat].name == name
      }
    } else {
      identical(@game, before.game)
    }
}

pub fn Site.leave(edit self, name: Text, now: MonotonicTime) -> Text {
  claim @is_after_leaving(old self, name, now)

  proof first_stays_first(@builders, name, @last_opener)
  @builders.retain(builder => builder != name)
  prove @builders.size <= max_builders and @builders.all_distinct(each => each)
  if edit @game is some(game) and not game.is_over() {
    seat = seat_of(game, name)
    if seat == game.turn { @turn_began = now }
    spec seated = game.entrants
    game.leave(seat)
    proof leaving_keeps_the_order(old @builders, seated, game.entrants, name)
    return "{name} left.\n{news.of_position(game)}"
  }

  "{name} left."
}

pub spec fn Site.allows_firing(self, name: Text) -> Bool {
  not @is_playing() and @builders.has(name) and not is_person(name)
}

pub fn Site.fire(edit self, firer: Name, name: Text, now: MonotonicTime) -> Text fails Refused {
  claim succeeds == (old self).allows_firing(name)
  claim if fails { identical(self, old self) } else { @is_after_leaving(old self, name, now) }

  if @is_playing() { fail game_under_way() }
  if computer.kind_of(name) is none or not @builders.has(name) {
    fail refused("No computer builder here has that name.")
  }

  _ = @leave(name, now)
  "{firer} fired {name}."
}

pub spec fn Site.allows_start(self) -> Bool { not @is_playing() and @builders.size >= 2 }

// Whether a game has begun on bare ground, in the order that the same builders now stand in. The
// turn is with the builder who was due, and never with the last opener.
pub spec fn Site.is_after_start(self, before: Site, now: MonotonicTime) -> Bool {
  @last_opener == before.last_opener
    and (before.due_to_open() is some(due) and @is_turn_of(due))
    and not (before.last_opener is some(opener) and @is_turn_of(opener))
    and is_permutation(@builders, before.builders)
    and @turn_began == now
    and @game is some(game)
    and game.turn == 0
    and game.entrants.map(each => each.name) == @builders
    and game.scaffold.poles.is_empty()
}

pub fn Site.start(edit self, now: MonotonicTime) -> Text fails Refused {
  claim succeeds == (old self).allows_start()
  claim if fails { identical(self, old self) }
  claim if succeeds { @is_after_start(old self, now) }

  if @is_playing() { fail refused("The game has already started.") }
  if @builders.size < min_builders {
    fail refused("A game needs {min_builders} to {max_builders} builders.")
  }

  // The last opener may have left, or joined again further back, and then the front is already due.
  if @builders[0] == @last_opener { @builders = @builders[1..] + @builders[..1] }
  @game = Game(@builders)
  @turn_began = now
  "A new game! Lash a pole by naming its ends, as in: a0 b1\n{@position()}"
}

pub spec fn Site.allows_move(self, name: Text, pole: Pole) -> Bool {
  @is_turn_of(name) and @game is some(game) and game.scaffold.fits(pole)
}

// Whether the pole was played in this builder's own seat, and the next turn's clock has started. If
// it was the first, they have opened the game.
pub spec fn Site.is_after_move(
  self,
  before: Site,
  name: Text,
  pole: Pole,
  now: MonotonicTime,
) -> Bool {
  @builders == before.builders
    and @last_opener == (if before.awaits_first_pole() { name } else { before.last_opener })
    and @turn_began == now
    and before.game is some(was)
    and @game is some(game)
    and was.entrants[was.turn].name == name
    and game.is_after_move(was, was.turn, pole)
}

// Whether `message` announces just the captures and points by which the game has changed.
pub spec fn Site.is_news_of_move(self, before: Site, name: Text, pole: Pole, message: Str) -> Bool {
  before.game is some(was) and @game is some(game) and any move: Move {
    move.tells(was, game, was.turn) and message == news.of_turn(name, pole, move, game)
  }
}

pub fn Site.lash(edit self, name: Text, pole: Pole, now: MonotonicTime) -> Text fails Refused {
  claim succeeds == (old self).allows_move(name, pole)
  claim if fails { identical(self, old self) } else { @is_after_move(old self, name, pole, now) }
  claim if succeeds { @is_news_of_move(old self, name, pole, result) }

  // Nobody opens twice in a row, unless the builder who was to begin has left.
  claim if succeeds and (old self).awaits_first_pole() and name == old @last_opener {
    @game is some(game) and game.entrants[0].has_left
  }

  edit game = @game else fail no_game_yet()

  // Someone who joined after the last game has no seat in it.
  if game.is_over() { fail refused(news.of_refusal(game, :game_over)) }
  proof first_present(game.entrants, game.turn)
  is_first_pole = game.scaffold.poles.is_empty()
  move = game.lash(seat_of(game, name), pole) catch refusal {
    fail refused(news.of_refusal(game, refusal))
  }

  if is_first_pole { @last_opener = name }
  @turn_began = now
  news.of_turn(name, pole, move, game)
}

// Whether the game has been waiting this long for a builder who isn't a person.
pub spec fn Site.has_awaited_computer(self, wait: Duration, now: MonotonicTime) -> Bool {
  @game is some(game)
    and not game.is_over()
    and not is_person(game.entrants[game.turn].name)
    and now - @turn_began >= wait
}

// Whether `turn` has the name and kind of the builder who is to play, and the scaffold as it
// stands.
pub spec fn Site.is_at(self, turn: Turn) -> Bool {
  @is_turn_of(turn.name)
    and computer.kind_of(turn.name) == turn.kind
    and @game is some(game)
    and turn.scaffold == game.scaffold
}

// A move that's due is never refused, so a game can't get stuck on one.
pub proof fn choice_is_allowed(site: Site, choice: Choice) {
  require site.is_at(choice.turn)
  claim site.allows_move(choice.turn.name, choice.pole)

  if site.game is some(game) {
    scaffold.same_poles_fit(choice.turn.scaffold, game.scaffold, choice.pole)
  }
}

// Returns the turn of the computer builder that the game is waiting for, once its pause is over.
pub fn Site.computer_turn(self, now: MonotonicTime) -> Turn? {
  claim if result is some(turn) { @is_at(turn) and @has_awaited_computer(1s, now) }
  claim if @has_awaited_computer(1100ms, now) { result is not none }

  game = try @game
  name = game.entrants[game.turn].name
  kind = try computer.kind_of(name)
  if game.is_over() or now - @turn_began < computer_pause { return none }
  Turn { name, kind, scaffold: game.scaffold }
}

pub spec fn Site.allows_dismissal(self, asker: Name, now: MonotonicTime) -> Bool {
  @is_playing() and not @is_turn_of(asker) and now - @turn_began >= 5m
}

// Returns the builder whose turn it is, if `asker` has waited long enough to send them away.
pub fn Site.staller(self, asker: Name, now: MonotonicTime) -> Text fails Refused {
  claim succeeds == @allows_dismissal(asker, now)
  claim if succeeds {
    @is_turn_of(result) and @builders.has(result) and result != asker
  }

  game = @game else fail no_game_yet()
  if game.is_over() { fail refused(news.of_refusal(game, :game_over)) }
  name = game.entrants[game.turn].name
  if name == asker { fail refused("It's your own turn.") }
  time_left = command.patience - (now - @turn_began)
  if time_left > 0s {
    fail refused(
      "Give {name} another {time_left.micros().ceil_div(1_000_000).with_noun("second", "seconds")}."
    )
  }

  name
}

pub fn Site.position(self) -> Text fails Refused { news.of_position(@game else fail no_game_yet()) }

fn game_under_way() -> Refused { refused("A game is under way at that site.") }

fn no_game_yet() -> Refused { refused("There's no game yet. Type start to play.") }

fn seat_of(game: Game, name: Text) -> Seat {
  claim result < game.entrants.size and game.entrants[result].name == name

  game.seats().first_where(seat => game.entrants[seat].name == name)
    else panic("nobody joins a site during a game")
}
