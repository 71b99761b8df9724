// Four limits keep one promise: while a player reads at least 1,000 bytes a second, nothing that
// others type disconnects them, or leaves them over a minute behind on their news.
//
// A game waits for each builder in turn, so the others' moves make only a few pictures before it's
// that player's turn or they're alone. Only talk and newcomers can make news without end.
//
// Two limits are on pace, so that news comes more slowly than such a player reads it. Limits on
// size couldn't do that, since the network can hold hundreds of KB that no outbox counts.
// - `talk_limit` holds each of the three others to five lines of up to 224 bytes in ten seconds.
//   That's about 340 bytes a second in all.
// - `newcomer_limit` covers coming and going. A fresh connection has five more remarks, and can
//   start a game and give it up, so each newcomer can bring about 2.5 KB. Ten a minute is about 420
//   bytes a second.
//
// Two are on size, for a player who reads more slowly still, or has stopped.
// - `max_outbox_size` bounds the memory that such a player holds, by disconnecting them.
// - `max_backlog` keeps the others from bringing that about. It stops talk and newcomers at half of
//   that size, and the few pictures that may still come fit in the other half.
//
// The claims state these numbers again for themselves, so that a slip here fails a proof.
import rate_limit { WindowLimit }

// This counts one connection's accepted remarks, at any site.
pub const talk_limit = WindowLimit { n: 5, per: 10s }

// This counts the joins and hirings that one site has accepted, whoever sent them.
pub const newcomer_limit = WindowLimit { n: 10, per: 1m }

// A player who falls further behind than this is disconnected.
pub const max_outbox_size = 64 << 10

// Nobody joins a site or is hired while a builder there is further behind than this, and no remark
// may put one further behind.
pub const max_backlog = 32 << 10
