// Reads a line of the player's. Case doesn't matter, and nearly any word can be cut short.
import ./horses { Pace }
import ./land { Province, Road, Trade }
import ./laws { Bill }
import ./promises { Offer, Side }
import ./prose

pub type Command =
  | ride(Province, Pace)
  | wait(days: Int)
  | move(Bill, is_first: Bool)
  | drop(Bill)
  | offer(Province, Offer, Side, Bill)
  | void(Province)
  | scout(Bill?)
  | scout_motions
  | sit
  | bills
  | count(Bill)
  | why(vote: Int?)
  | adjourn
  | record(year: Int?)
  | promises
  | look
  | map
  | roll
  | rules
  | help
  | quit

pub data Misread { message: Text }

pub table Verb | operands: Str         | summary: Str {
  ride         | "TOWN [PACE]"         | "go to a neighboring town, by default at a trot"
  wait         | "[DAYS]"              | "rest the horses, and let stragglers come in"
  move         | "BILL"                | "put a bill last, but before the host's motion"
  first        | "BILL"                | "put a bill first"
  drop         | "BILL"                | "withdraw a bill that you moved"
  offer        | "TOWN PRICE for BILL" | "buy pledges from that town's members here"
  void         | "TOWN"                | "take back the promise that you owe that town"
  sit          | ""                    | "vote on the bills in order, at two days each"
  adjourn      | ""                    | "end the year now"
  bills        | ""                    | "every bill, and how it would fare today"
  count        | "BILL"                | "how each member would vote today, and why"
  scout        | "[BILL]"              | "how a bill would fare after each ride"
  why          | "[NUMBER]"            | "each member's reasons in a past vote"
  look         | ""                    | "where you are, and who is with you"
  map          | ""                    | "the roads, the provinces and the treasury"
  roll         | ""                    | "every member, their horse and where they are"
  promises     | ""                    | "the book of promises"
  record       | "[YEAR]"              | "a past year's record"
  rules        | ""                    | "how it all works"
  help         | ""                    | "this list"
  quit         | ""                    | "leave the game"
}

// What a verb does that's too final to be left to a stray letter.
table final_effect(verb: Verb) -> Str? {
  :adjourn => "end the year"
  :quit    => "leave the game"
  else     => none
}

type Words { left: Deque<Text> }

// Takes the next word as the one choice whose name it begins.
fn Words.one_of<T: Copy>(edit self, kind: Str, choices: [T], name: fn(T) -> Text) -> T {
  word = @left.pop_front()
    else fail Misread { message: "Which {kind}? Say {prose.series(choices.map(name), "or")}." }

  matches = choices.filter(choice => name(choice).lower_ascii().starts_with(word))
  match matches {
    [only] => only
    [] => fail Misread { message: "The clerk knows of no such {kind}. Try help." }
    else => fail Misread { message: "Do you mean {prose.series(matches.map(name), "or")}?" }
  }
}

fn Words.is_done(self) -> Bool { @left.is_empty() }

fn Words.verb(edit self) -> Verb {
  word = @left.first()
  verb = @one_of("command", Verb.all, choice => choice.name)
  if final_effect(verb) is some(effect) and word != verb.name {
    fail Misread { message: "To {effect}, say {verb.name} in full." }
  }

  verb
}

fn Words.province(edit self) -> Province {
  @one_of("province", Province.all, province => province.title)
}

fn Words.pace(edit self) -> Pace {
  if @is_done() { :trot } else { @one_of("pace", Pace.all, pace => pace.name) }
}

fn Words.trade(edit self) -> Trade { @one_of("trade", Trade.all, trade => trade.name) }

fn Words.road(edit self) -> Road {
  // The towns may be joined by a hyphen, as they are when a bill is printed.
  if @left.pop_front() is some(word) {
    for part in reverse word.split('-').filter(part => not part.is_empty()) {
      @left.push_front(part)
    }
  }

  (a, b) = (@province(), @province())
  land.road_between(a, b) else fail Misread { message: "No road joins {a.title} and {b.title}." }
}

type Measure = pave | tax | ease | enclose | open

fn Words.bill(edit self) -> Bill {
  match @one_of("bill", Measure.all, measure => measure.name) {
    :pave => :pave(@road())
    :tax => :tax(@trade())
    :ease => :ease(@trade())
    :enclose => :enclose(@province())
    :open => :open(@province())
  }
}

fn Words.offer(edit self) -> Offer { @one_of("price", Offer.all, choice => choice.name) }

// Takes the next word if it begins this one, and returns whether it did.
fn Words.skip(edit self, expected: Str) -> Bool {
  is_next = @left.first() is some(word) and expected.starts_with(word)
  if is_next { _ = @left.pop_front() }
  is_next
}

fn Words.side(edit self) -> Side {
  if @skip("against") { return :against }
  _ = @skip("for")
  :in_favor
}

// Returns none at the end of the line.
fn Words.number(edit self) -> Int? {
  word = try @left.pop_front()
  if word.to_int() is some(number) and number >= 1 { return number }
  fail Misread { message: "The clerk expected a number, such as 1 or 2." }
}

// Takes what follows `scout`, which is the word "motions", a bill or nothing.
fn Words.scouting(edit self) -> Command {
  if @skip("motions") { return :scout_motions }
  :scout(if @is_done() { none } else { @bill() })
}

fn Words.command(edit self, verb: Verb) -> Command {
  match verb {
    :ride => :ride(@province(), @pace())
    :wait => :wait(@number() else 1)
    :move | :first => :move(@bill(), verb == :first)
    :drop => :drop(@bill())
    :offer => :offer(@province(), @offer(), @side(), @bill())
    :void => :void(@province())
    :promises => :promises
    :scout => @scouting()
    :rules => :rules
    :sit => :sit
    :bills => :bills
    :count => :count(@bill())
    :why => :why(@number())
    :adjourn => :adjourn
    :record => :record(@number())
    :look => :look
    :map => :map
    :roll => :roll
    :help => :help
    :quit => :quit
  }
}

pub fn parse(line: Str) -> Command {
  var words = Words { left: Deque() }
  for word in line.lower_ascii().words() { words.left.push_back(word) }

  verb = words.verb()
  command = words.command(verb)
  if not words.is_done() {
    fail Misread { message: "Too many words. Say: {verb.usage()}" }
  }

  command
}

pub fn Verb.usage(self) -> Text { "{@name} {@operands}".trim() }
