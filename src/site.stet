// A site is where a few builders gather, and play one game after another. Each method that changes
// it returns the news for the builders who are then at the site.
part proofs/site

import rate_limit { Window, WindowLimit }
import ./builder { Builder, Kind }
import ./command { Refused, refused }
import ./computer { Choice, Turn }
import ./flood_limits { newcomer_limit }
import ./game { Entrant, Game, Move, Seat, max_builders, min_builders }
import ./grid { Pole }
import ./naming { Name }
import ./news
import ./scaffold

// A turn has no time limit, but after this long the others may choose not to wait.
pub const patience = 5m

// A computer builder moves one to two seconds into its turn. This is a little over one, as people
// count from when they hear of the turn, and it leaves the rest for thinking.
const computer_pause = 1100ms

// `builders` are the people and computers who are here now, and `game` is the latest, which may be
// over.
// `last_opener` is whoever last lashed a game's first pole here, and may have left since.
// `newcomers` counts the joins and hirings that were accepted.
pub type Site {
  pub readonly builders: List<Builder> = [],
  game: Game? = none,
  last_opener: Builder? = none,
  turn_began: MonotonicTime,
  newcomers: Window = Window(),
}
  claim @newcomers.is_well_formed(newcomer_limit)
  claim @builders.size <= max_builders and @builders.all_distinct(builder => builder)

  // The builders at the site are just those who are still in its game, until that ends.
  claim if @game is some(game) { game.entrants.all_distinct(entrant => entrant.builder) }
  claim if @live_game() is some(game) {
    (every entrant in game.entrants {
      entrant.has_left == not @builders.any(builder => builder == entrant.builder)
    })
      and every builder in @builders {
        any entrant in game.entrants { entrant.builder == builder }
      }
  }

  // Until the first pole, the builders stand in the order of their seats, and the turn is with the
  // one at the front. The first seat isn't the last opener's.
  claim if @awaits_first_pole() and @game is some(game) {
    @builders == builders_present(game.entrants)
      and (every seat in 0..game.turn { game.entrants[seat].has_left })
      and game.entrants[0].builder != @last_opener
  }

  // Only a pole changes who opened last.
  claim every method except [lash] { @last_opener == old @last_opener }

  // Only a join or a hiring counts as a newcomer, and nothing wipes the count.
  claim every method except [join, hire, admit] { identical(@newcomers, old @newcomers) }

  // Whatever the others do, the builder who is due to open stays so until they open or leave.
  claim every method {
    if (old self).due_to_open() is some(due) and @builders.has(due) {
      @due_to_open() == due or @last_opener == due
    }
  }

pub fn Site.new(now: MonotonicTime) -> Site { Site { turn_began: now } }

// The game that's under way, if there is one. The claims use this, and the code uses `is_playing`.
spec fn Site.live_game(self) -> Game? {
  game = try @game
  if game.is_over() { none } else { game }
}

fn Site.is_playing(self) -> Bool { @game is some(game) and not game.is_over() }

// Whether a game is under way, and waiting for this builder.
pub spec fn Site.is_turn_of(self, builder: Builder) -> Bool {
  @live_game() is some(game) and game.entrants[game.turn].builder == builder
}

spec fn builders_present(entrants: [Entrant]) -> [Builder] {
  entrants.filter(entrant => not entrant.has_left).map(entrant => entrant.builder)
}

spec fn Site.awaits_first_pole(self) -> Bool {
  @live_game() is some(game) and game.scaffold.poles.is_empty()
}

// Returns the builder nearest the front who isn't the last opener.
spec fn Site.due_to_open(self) -> Builder? {
  @builders.first_where(builder => builder != @last_opener)
}

pub fn Site.people(self) -> List<Name> {
  claim every name: Name { result.has(name) == @builders.has(:person(name)) }
  claim result.all_distinct(name => name)

  @builders.filter_map(builder => builder.as_person())
}

// The builders' names, in the order that they stand in.
pub fn Site.roster(self) -> Text { @builders.map(builder => builder.text()).join(", ") }

pub fn Site.has_room(self) -> Bool { @builders.size < max_builders and not @is_playing() }

// How many more newcomers it may take now, of ten in any minute.
pub spec fn Site.newcomers_left(self, now: MonotonicTime) -> Int {
  @newcomers.remaining(WindowLimit { n: 10, per: 1m }, now)
}

pub spec fn Site.allows_joining(self, now: MonotonicTime) -> Bool {
  @live_game() is none and @builders.size < 4 and @newcomers_left(now) > 0
}

pub spec fn Site.is_after_joining(
  self,
  before: Site,
  builder: Builder,
  now: MonotonicTime,
) -> Bool {
  @builders == before.builders + [builder]
    and @newcomers_left(now) == before.newcomers_left(now) - 1
    and identical(@game, before.game)
    and @last_opener == before.last_opener
    and @turn_began == before.turn_began
}

// allow(slow-guard): a site has at most four builders, and the news lists them all anyway.
pub fn Site.join(edit self, name: Name, now: MonotonicTime) -> Text fails Refused {
  require not @builders.has(:person(name))
  claim succeeds == (old self).allows_joining(now)
  claim if fails {
    identical(self, old self)
  } else {
    @is_after_joining(old self, :person(name), now)
  }

  @admit(:person(name), now)
  "{name} joined. {@roll_call()}"
}

pub spec fn Site.is_after_hiring(self, before: Site, kind: Kind, now: MonotonicTime) -> Bool {
  @builders.last() is some(builder)
    and builder is :computer(hired)
    and hired.kind == kind
    and @is_after_joining(before, builder, now)
}

pub fn Site.hire(edit self, hirer: Name, kind: Kind, now: MonotonicTime) -> Text fails Refused {
  claim succeeds == (old self).allows_joining(now)
  claim if fails { identical(self, old self) } else { @is_after_hiring(old self, kind, now) }

  builder = Builder.computer(kind.first_free(@builders))
  @admit(builder, now)
  "{hirer} hired {builder}. {@roll_call()}"
}

fn Site.admit(edit self, builder: Builder, now: MonotonicTime) fails Refused {
  proved require not @builders.has(builder)
  claim succeeds == (old self).allows_joining(now)
  claim if fails { identical(self, old self) } else { @is_after_joining(old self, builder, now) }

  if @is_playing() { fail game_under_way() }
  if not @has_room() { fail refused("That site is full.") }
  if @newcomers.remaining(newcomer_limit, now) == 0 {
    fail refused("That site has had too many newcomers. Try again in a minute.")
  }

  _ = @newcomers.try_take(newcomer_limit, now)
  @builders.push(builder)
}

fn Site.roll_call(self) -> Text {
  advice = if @builders.size < min_builders {
    "Wait for another, or type: hire apprentice"
  } else {
    "Type start to play."
  }

  "Builders here: {@roster()}. {advice}"
}

// Whether this builder has gone, from their own seat too if a game was under way. The clock only
// starts again if the turn was theirs.
pub spec fn Site.is_after_leaving(
  self,
  before: Site,
  builder: Builder,
  now: MonotonicTime,
) -> Bool {
  @builders == before.builders.filter(other => other != builder)
    and @last_opener == before.last_opener
    and @turn_began == (if before.is_turn_of(builder) { now } else { before.turn_began })
    and if before.live_game() is some(was) {
      @game is some(game) and any seat: Seat {
        game.is_after_leaving(was, seat) and was.entrants[seat].builder == builder
      }
    } else {
      identical(@game, before.game)
    }
}

pub fn Site.leave(edit self, builder: Builder, now: MonotonicTime) -> Text {
  claim @is_after_leaving(old self, builder, now)

  has_seat = @is_playing()
  proof first_stays_first(@builders, builder, @last_opener)
  @builders.retain(other => other != builder)
  prove @builders.size <= max_builders and @builders.all_distinct(each => each)
  if has_seat and edit @game is some(game) {
    seat = seat_of(game, builder)
    if seat == game.turn { @turn_began = now }
    spec seated = game.entrants
    game.leave(seat)
    proof leaving_keeps_the_order(old @builders, seated, game.entrants, builder)
    return "{builder} left.\n{news.of_position(game)}"
  }

  "{builder} left."
}

pub spec fn Site.allows_firing(self, name: Text) -> Bool {
  @live_game() is none
    and any builder in @builders { builder is :computer(_) and builder.text() == name }
}

// Whether the computer builder of that name has left.
pub spec fn Site.is_after_firing(self, before: Site, name: Text, now: MonotonicTime) -> Bool {
  any builder in before.builders {
    builder is :computer(_) and builder.text() == name and @is_after_leaving(before, builder, now)
  }
}

pub fn Site.fire(edit self, firer: Name, name: Text, now: MonotonicTime) -> Text fails Refused {
  claim succeeds == (old self).allows_firing(name)
  claim if fails { identical(self, old self) } else { @is_after_firing(old self, name, now) }

  if @is_playing() { fail game_under_way() }
  fired = @builders.first_where(builder => builder is :computer(_) and builder.text() == name)
    else fail refused("No computer builder here has that name.")

  // With no game under way, it has only its place in the line to give up.
  proof first_stays_first(@builders, fired, @last_opener)
  @builders.retain(other => other != fired)
  "{firer} fired {name}."
}

pub spec fn Site.allows_start(self) -> Bool { @live_game() is none and @builders.size >= 2 }

// Whether a game has begun on bare ground, in the order that the same builders now stand in. The
// turn is with the builder who was due, and never with the last opener.
pub spec fn Site.is_after_start(self, before: Site, now: MonotonicTime) -> Bool {
  @last_opener == before.last_opener
    and (before.due_to_open() is some(due) and @is_turn_of(due))
    and not (before.last_opener is some(opener) and @is_turn_of(opener))
    and is_permutation(@builders, before.builders)
    and @turn_began == now
    and @game is some(game)
    and game.turn == 0
    and game.entrants.map(each => each.builder) == @builders
    and game.scaffold.poles.is_empty()
}

pub fn Site.start(edit self, now: MonotonicTime) -> Text fails Refused {
  claim succeeds == (old self).allows_start()
  claim if fails { identical(self, old self) }
  claim if succeeds { @is_after_start(old self, now) }

  if @is_playing() { fail refused("The game has already started.") }
  if @builders.size < min_builders {
    fail refused("A game needs {min_builders} to {max_builders} builders.")
  }

  // The last opener may have left, or joined again further back, and then the front is already due.
  if @builders[0] == @last_opener { @builders = @builders[1..] + @builders[..1] }
  @game = Game(@builders)
  prove @game is some(game) and @builders == builders_present(game.entrants)
  @turn_began = now
  "A new game! Lash a pole by naming its ends, as in: a0 b1\n{@position()}"
}

pub spec fn Site.allows_move(self, builder: Builder, pole: Pole) -> Bool {
  @is_turn_of(builder) and @game is some(game) and game.scaffold.fits(pole)
}

// Whether the pole was played in this builder's own seat, and the next turn's clock has started. If
// it was the first, they have opened the game.
pub spec fn Site.is_after_move(
  self,
  before: Site,
  builder: Builder,
  pole: Pole,
  now: MonotonicTime,
) -> Bool {
  @builders == before.builders
    and @last_opener == (if before.awaits_first_pole() { builder } else { before.last_opener })
    and @turn_began == now
    and before.game is some(was)
    and @game is some(game)
    and was.entrants[was.turn].builder == builder
    and game.is_after_move(was, was.turn, pole)
}

// Whether `message` announces just the captures and points by which the game has changed.
pub spec fn Site.is_news_of_move(
  self,
  before: Site,
  builder: Builder,
  pole: Pole,
  message: Str,
) -> Bool {
  before.game is some(was) and @game is some(game) and any move: Move {
    move.tells(was, game, was.turn) and message == news.of_turn(builder, pole, move, game)
  }
}

pub fn Site.lash(edit self, builder: Builder, pole: Pole, now: MonotonicTime) -> Text
    fails Refused {
  claim succeeds == (old self).allows_move(builder, pole)
  claim if fails { identical(self, old self) } else { @is_after_move(old self, builder, pole, now) }
  claim if succeeds { @is_news_of_move(old self, builder, pole, result) }

  // Nobody opens twice in a row, unless the builder who was to begin has left.
  claim if succeeds and (old self).awaits_first_pole() and builder == old @last_opener {
    @game is some(game) and game.entrants[0].has_left
  }

  edit game = game_to_play(edit @game)
  proof first_present(game.entrants, game.turn)
  is_first_pole = game.scaffold.poles.is_empty()
  move = game.lash(seat_of(game, builder), pole) catch refusal {
    fail refused(news.of_refusal(game, refusal))
  }

  if is_first_pole { @last_opener = builder }
  @turn_began = now
  news.of_turn(builder, pole, move, game)
}

// Whether the game has been waiting this long for a builder who isn't a person.
pub spec fn Site.has_awaited_computer(self, wait: Duration, now: MonotonicTime) -> Bool {
  @live_game() is some(game)
    and game.entrants[game.turn].builder is not :person(_)
    and now - @turn_began >= wait
}

// Whether `turn` has the builder who is to play, and the scaffold as it stands.
pub spec fn Site.is_at(self, turn: Turn) -> Bool {
  @is_turn_of(:computer(turn.mover)) and @game is some(game) and turn.scaffold == game.scaffold
}

// A move that's due is never refused, so a game can't get stuck on one.
pub proof fn choice_is_allowed(site: Site, choice: Choice) {
  require site.is_at(choice.turn)
  claim site.allows_move(:computer(choice.turn.mover), choice.pole)

  if site.game is some(game) {
    scaffold.same_poles_fit(choice.turn.scaffold, game.scaffold, choice.pole)
  }
}

// Returns the turn of the computer builder that the game is waiting for, once its pause is over.
pub fn Site.computer_turn(self, now: MonotonicTime) -> Turn? {
  claim if result is some(turn) { @is_at(turn) and @has_awaited_computer(1s, now) }
  claim if @has_awaited_computer(1100ms, now) { result is not none }

  game = try @game
  :computer(mover) = game.entrants[game.turn].builder else return none
  if not @is_playing() or now - @turn_began < computer_pause { return none }
  Turn { mover, scaffold: game.scaffold }
}

pub spec fn Site.allows_dismissal(self, asker: Name, now: MonotonicTime) -> Bool {
  @live_game() is not none and not @is_turn_of(:person(asker)) and now - @turn_began >= 5m
}

// Returns the builder whose turn it is, if `asker` has waited long enough to send them away.
pub fn Site.staller(self, asker: Name, now: MonotonicTime) -> Builder fails Refused {
  claim succeeds == @allows_dismissal(asker, now)
  claim if succeeds {
    @is_turn_of(result) and @builders.has(result) and result != :person(asker)
  }

  game = game_to_play(@game)
  builder = game.entrants[game.turn].builder
  if builder == :person(asker) { fail refused("It's your own turn.") }
  time_left = patience - (now - @turn_began)
  if time_left > 0s {
    fail refused(
      "Give {builder} another {time_left.micros().ceil_div(1_000_000).with_noun("second", "seconds")}."
    )
  }

  builder
}

pub fn Site.position(self) -> Text fails Refused { news.of_position(@game else fail no_game_yet()) }

// Returns a site's latest game if it's under way. One that's over is refused here, since someone
// who joined after it has no seat in it.
fn game_to_play(latest: Game?) -> edit Game fails Refused {
  edit game = latest else fail no_game_yet()
  if game.is_over() { fail refused(news.of_refusal(game, :game_over)) }
  game
}

fn game_under_way() -> Refused { refused("A game is under way at that site.") }

fn no_game_yet() -> Refused { refused("There's no game yet. Type start to play.") }

fn seat_of(game: Game, builder: Builder) -> Seat {
  claim result < game.entrants.size and game.entrants[result].builder == builder

  game.seats().first_where(seat => game.entrants[seat].builder == builder)
    else panic("nobody joins a site during a game")
}
