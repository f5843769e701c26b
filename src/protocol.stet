// Parses a line into a request.
import ./reply { refuse }
import ./units { Lux, Name }

const max_lamp_levels = 100

pub type Request = query(Query) | command(Command) | quit

pub type Query = help | cases

pub type Command = | set_case(name: Name, lamps: List<Lux>)

pub table Verb | arguments: Str     | purpose: Str {
  case         | "name lux,lux,..." | "add a case, or change its lamp levels"
  cases        | ""                 | "list the cases"
  help         | ""                 | "show this list"
  quit         | ""                 | "close the connection"
}

pub fn Verb.usage(self) -> Text { "{@name.upper_ascii()} {@arguments}".trim_end() }

// Commands and names may be typed in either case.
pub fn parse(line: [u8]) -> Request {
  text = line.utf8_lossy().lower_ascii()
  words = text.words().list()
  verb = Verb.from_name(words.first() else "") else refuse(:unknown, "HELP lists the commands")
  match (verb, words[1..]) {
    (:case, [name, lamps]) => :command(:set_case(parse_name(name), parse_lamps(lamps)))
    (:cases, []) => :query(:cases)
    (:help, []) => :query(:help)
    (:quit, []) => :quit
    else => refuse(:usage, verb.usage())
  }
}

fn parse_name(word: Str) -> Name {
  Name.of(word) else refuse(:bad, "a name is 1 to 64 letters, digits, dots, dashes or underscores")
}

fn parse_number(word: Str, what: Str, least: Int, most: Int) -> Int {
  claim if succeeds { least <= result <= most }

  if word.parse_digits(10) is some(number) and least <= number <= most { return number }
  refuse(:bad, "{what} is a whole number from {least} to {most}")
}

fn parse_lamps(word: Str) -> List<Lux> {
  levels = word.split(',').list()
  if levels.size > max_lamp_levels {
    refuse(:bad, "a case has {max_lamp_levels} lamp levels at most")
  }

  levels.map(level => Lux(parse_number(level, "a lamp level", 1, units.max_lux)))
}
