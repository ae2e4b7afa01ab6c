// Turns a line that the player typed into a command. Numbers become positions, which start at 0.

pub type Command =
  | look
  | company
  | go(road: Int)
  | hire
  | fire(name: Text)
  | plays
  | read(script_at: Int)
  | cast(script_at: Int)
  | give(script_at: Int, actor: Text, role: Text)
  | take_back(script_at: Int)
  | cut(script_at: Int, scenes: List<Int>)
  | narrate(script_at: Int, scenes: List<Int>)
  | restore(script_at: Int, scenes: List<Int>)  // With no scenes, it restores them all.
  | hint(script_at: Int)
  | perform(script_at: Int)
  | skip
  | help
  | quit

pub type Mistake = unknown | usage(Verb)

pub table Verb | example: Str        | meaning: Str {
  look         | "look"              | "see where you are, and what you can do"
  go           | "go 2"              | "drive to a town"
  company      | "company"           | "see who is on the bus"
  hire         | "hire"              | "take on the actor who is waiting in this town"
  fire         | "fire Ada"          | "put an actor off the bus"
  plays        | "plays"             | "list the plays in the trunk"
  read         | "read a"            | "see a play's scenes, and which rely on which"
  cast         | "cast a"            | "see who would play whom, or why it can't be done"
  give         | "give a Ada Jasper" | "give an actor a role (give a alone takes them all back)"
  cut          | "cut a 3 7"         | "cut scenes, until you restore them"
  narrate      | "narrate a 3"       | "have the Narrator tell scenes, even ones that were cut"
  restore      | "restore a 3"       | "have scenes acted again, or all of them if you name none"
  hint         | "hint a"            | "ask the stage manager which scenes to cut"
  perform      | "perform a"         | "raise the curtain"
  skip         | "skip"              | "leave the theater dark tonight (wages are still due)"
  help         | "help"              | "see this again"
  quit         | "quit"              | "abandon the tour"
}

fn position(word: Str) -> Int? { (try word.to_int()).checked_sub(1) }

fn positions(words: [Str]) -> List<Int>? {
  var found = List<Int>()
  for word in words { found.push(try position(word)) }
  found
}

fn script_position(word: Str) -> Int? {
  if word.bytes is [letter] and letter is 'a'..='z' { Int(letter - 'a') } else { none }
}

fn with_operands(verb: Verb, operands: [Str]) -> Command? {
  match (verb, operands) {
    (:look, []) => :look
    (:go, [road]) => :go(try position(road))
    (:company, []) => :company
    (:hire, []) => :hire
    (:fire, [name]) => :fire(name)
    (:plays, []) => :plays
    (:read, [play]) => :read(try script_position(play))
    (:cast, [play]) => :cast(try script_position(play))
    (:give, [play]) => :take_back(try script_position(play))
    (:give, [play, actor, _, ..]) =>
      :give(try script_position(play), actor, operands[2..].join(" "))
    (:cut, [play, _, ..]) => :cut(try script_position(play), try positions(operands[1..]))
    (:narrate, [play, _, ..]) => :narrate(try script_position(play), try positions(operands[1..]))
    (:restore, [play, ..]) => :restore(try script_position(play), try positions(operands[1..]))
    (:hint, [play]) => :hint(try script_position(play))
    (:perform, [play]) => :perform(try script_position(play))
    (:skip, []) => :skip
    (:help, _) => :help
    (:quit, []) => :quit
    else => none
  }
}

// Returns none for a blank line.
pub fn parse(line: Str) -> Command? {
  lower = line.lower_ascii().replace(",", " ")
  words = lower.words().list()
  verb = Verb.from_name(try words.first()) else fail Mistake.unknown
  with_operands(verb, words[1..]) else fail Mistake.usage(verb)
}

expect parse("  GO 2 ") == :go(1) and parse(" ") is none
expect parse("cut B 3, 7") == :cut(1, [2, 6]) and parse("restore a") == :restore(0, [])
expect parse("cut a") fails :usage(:cut)
expect parse("Narrate b 3, 7") == :narrate(1, [2, 6])
expect parse("Give b Otto,  Sir   Malvo ") == :give(1, "otto", "sir malvo")
expect parse("give b") == :take_back(1)
expect parse("give b Otto") fails :usage(:give)
expect parse("dance") fails :unknown
expect parse("go 99999999999999999999") fails :usage(:go)
expect parse("go -9223372036854775808") fails :usage(:go)

test "each example in the help is that command" { expect parse(each(Verb.all).example) is not none }
