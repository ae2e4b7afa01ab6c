// Turns a line that the player typed into a command. Numbers become positions, which start at 0.

pub type Command = look | company | go(road: Int) | hire | fire(name: Text) | skip | help | quit

pub type Mistake = unknown | usage(Verb)

pub table Verb | example: Str | meaning: Str {
  look         | "look"       | "see where you are, and what you can do"
  go           | "go 2"       | "drive to a town"
  company      | "company"    | "see who is on the bus"
  hire         | "hire"       | "take on the actor who is waiting in this town"
  fire         | "fire Ada"   | "put an actor off the bus"
  skip         | "skip"       | "leave the theater dark tonight (wages are still due)"
  help         | "help"       | "see this again"
  quit         | "quit"       | "abandon the tour"
}

fn position(word: Str) -> Int? { (try word.to_int()).checked_sub(1) }

fn with_operands(verb: Verb, operands: [Str]) -> Command? {
  match (verb, operands) {
    (:look, []) => :look
    (:go, [road]) => :go(try position(road))
    (:company, []) => :company
    (:hire, []) => :hire
    (:fire, [name]) => :fire(name)
    (:skip, []) => :skip
    (:help, _) => :help
    (:quit, []) => :quit
    else => none
  }
}

// Returns none for a blank line.
pub fn parse(line: Str) -> Command? {
  lower = line.lower_ascii().replace(",", " ")
  words = lower.words().list()
  verb = Verb.from_name(try words.first()) else fail Mistake.unknown
  with_operands(verb, words[1..]) else fail Mistake.usage(verb)
}

expect parse("  GO 2 ") == :go(1) and parse(" ") is none
expect parse("dance") fails :unknown
expect parse("go 99999999999999999999") fails :usage(:go)
expect parse("go -9223372036854775808") fails :usage(:go)

test "each example in the help is that command" { expect parse(each(Verb.all).example) is not none }
