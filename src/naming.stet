// The names that people choose, for themselves and for their sites.

pub const max_name_size = 16

// Other players see a name, so it has nothing that could pass for the server's own words or act on
// their terminals.
pub type Name = Text
  where 1 <= it.size <= max_name_size and it.bytes.all(byte => byte is 'a'..='z' | '0'..='9')

pub const name_rule = "A name is 1 to {max_name_size} letters or digits."

pub fn parse_name(line: Str) -> Name? { Name.of(line.trim().lower_ascii()) }

expect parse_name(" Ann2 ") == "ann2"
expect parse_name("a".repeat(16)) is not none
expect parse_name(each("", "ann lee", "ann\u{1b}", "zoë", "a".repeat(17))) is none
