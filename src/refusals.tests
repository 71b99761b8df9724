// The refusals that several tests expect, as a player reads them. They're written out here, and not
// taken from the code, so that a change to their words is noticed.
pub const nowhere = "You aren't at a site. Join one, as in: join pagoda\n"
pub const under_way = "A game is under way at that site.\n"
pub const say_what = "Say what, as in: say good luck\n"
pub const not_plain = "Use only plain letters, digits and punctuation.\n"
pub const too_fast = "You're talking too fast. Try again in a moment.\n"
pub const too_many_newcomers = "That site has had too many newcomers. Try again in a minute.\n"
pub const backlogged = "A builder at that site is catching up on its news. Try again in a moment.\n"
