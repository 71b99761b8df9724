// What a player can type. Case doesn't matter, and nor does the space around words.

pub const max_name_size = 16

// Other players see a name, so it has nothing that could pass for the server's own words or act on
// their terminals.
pub type Name = Text
  where 1 <= it.size <= max_name_size and it.bytes.all(byte => byte is 'a'..='z' | '0'..='9')

pub const name_rule = "A name is 1 to {max_name_size} letters or digits."

pub fn parse_name(line: Str) -> Name? { Name.of(line.trim().lower_ascii()) }

expect parse_name(" Ann2 ") == "ann2"
expect parse_name("a".repeat(16)) is not none
expect parse_name(each("", "ann lee", "ann\u{1b}", "zoë", "a".repeat(17))) is none

pub type Command = sites | join(site: Name) | leave | help | quit | blank

pub const help = """
  sites       list the sites that have room
  join SITE   join a site, or open it if it's new
  leave       leave your site
  help        show this list
  quit        disconnect
  """

// A line that can't be acted on, and what to tell the player who sent it.
pub data Refused { why: Text }

pub fn refused(why: Str) -> Refused { Refused { why } }

pub fn parse(line: Str) -> Command fails Refused {
  lower = line.lower_ascii()
  match lower.words().list() {
    [] => :blank
    ["sites"] => :sites
    ["join"] => fail refused("Say which site, as in: join pagoda")
    ["join", site] => :join(parse_name(site) else fail refused(name_rule))
    ["leave"] => :leave
    ["help"] => :help
    ["quit"] => :quit
    else => fail refused("That isn't a command. Type help for the list.")
  }
}

expect parse("  JOIN  Pagoda ") == :join("pagoda")
expect parse(each("join", "join a b", "join a!", "leave now", "dance")) fails Refused { .. }
