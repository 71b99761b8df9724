// What a player can type. Case matters only in a remark, and the space around words never does.
import ./builder { Kind }
import ./grid { Joint, Pole }
import ./naming { Name }

const max_remark_size = 200
const blanks = ascii_set(" \t")

// Other players see a remark too, so it can't begin a line of its own or act on their terminals.
pub type Remark = Text where 1 <= it.size <= max_remark_size and is_plain(it)

fn is_plain(text: Str) -> Bool { text.bytes.all(byte => byte is ' '..='~') }

pub type Command =
  | sites
  | join(site: Name)
  | leave
  | hire(Kind)
  | fire(who: Text)
  | start
  | lash(Pole)
  | board
  | dismiss
  | say(Remark)
  | rules
  | help
  | quit
  | blank

// A line that can't be acted on, and what to tell the player who sent it.
pub data Refused { why: Text }

pub fn refused(why: Str) -> Refused { Refused { why } }

pub fn parse(line: Str) -> Command fails Refused {
  // A line that begins with the word `say` is never another command, and no other line is a remark.
  claim if succeeds {
    (result is :say(_)) == (line.lower_ascii().words().list().first() == "say")
  }

  lower = line.lower_ascii()
  match lower.words().list() {
    [] => :blank
    ["sites"] => :sites
    ["join"] => fail refused("Say which site, as in: join pagoda")
    ["join", site] => :join(naming.parse_name(site) else fail refused(naming.name_rule))
    ["leave"] => :leave
    ["hire", word] if Kind.from_name(word) is some(kind) => :hire(kind)
    ["hire", ..] => fail refused("Say which, as in: hire apprentice, or: hire master")
    ["fire", who] => :fire(who)
    ["fire", ..] => fail refused("Say who, as in: fire master-1")
    ["start"] => :start
    ["board"] => :board
    ["dismiss"] => :dismiss
    ["say", ..] => :say(parse_remark(line.trim_start()["say".size..]))
    ["rules"] => :rules
    ["help"] => :help
    ["quit"] => :quit
    ["lash", a, b] => :lash(parse_pole(a, b))
    ["lash", ..] => fail refused("Name the pole's two ends, as in: lash a0 b1")
    [a, b] if a.size == 2 and a[1].is_digit() => :lash(parse_pole(a, b))
    else => fail refused("That isn't a command. Type help for the list.")
  }
}

// Only spaces and tabs part a remark's words. Any other white space is refused.
fn parse_remark(typed: Str) -> Remark fails Refused {
  text = typed.split_in(blanks).filter(word => not word.is_empty()).join(" ")
  if text.is_empty() { fail refused("Say what, as in: say good luck") }
  if not is_plain(text) {
    fail refused("Use only plain letters, digits and punctuation.")
  }

  Remark.of(text) else fail refused("Keep it to {max_remark_size} characters.")
}

fn parse_pole(a: Str, b: Str) -> Pole fails Refused {
  grid.pole_between(parse_joint(a), parse_joint(b))
    else fail refused("A pole joins two joints that are next to each other.")
}

fn parse_joint(word: Str) -> Joint fails Refused {
  grid.parse_joint(word)
    else fail refused("Joints run from a0 to {grid.joint_name(grid.joint_count - 1)}.")
}

expect parse("  JOIN  Pagoda ") == :join("pagoda")
expect parse(each("join", "join a b", "join a!", "leave now", "dance")) fails Refused { .. }
expect parse(" Hire  MASTER") == :hire(:master)
expect parse(each("a0 b1", "B1 A0", "lash a0 b1")) == :lash(Pole { low: 0, high: 6 })
expect parse(each("a0 a7", "f1 e1", "lash x y")) fails Refused { why: "Joints run from a0 to e6." }
expect parse(each("a0 a0", "a0 a2", "a0", "lash a0", "a0 a1 a2")) fails Refused { .. }
expect parse("\t Say\tA0 \t a1~ ") == :say("A0 a1~")

expect parse(
  each("say \r", "say a\rb", "say a\u{c}", "say\u{c}a", "say \u{7f}", "say \u{0}")
) fails Refused { why: "Use only plain letters, digits and punctuation." }
