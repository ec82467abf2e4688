// The lines that the coordinator and a search program send each other. README.md describes them.
import big { Nat }
import ./branch { Prefix }
import ./counts { Counts, Name, stated_in }

// The most bytes that a child may print before a newline. Orders have no limit.
pub const max_line_bytes = 67_108_864

pub type Order =
  | search(prefix: Prefix, skipped: List<Prefix>)
  | split    // Give away some unexplored work.
  | wrap_up  // Give away all of it, and report what was counted.

// `done` names its branch, so that a repeated line can't be taken for the next branch's counts.
pub type Report = ready(search_name: Text) | give(List<Prefix>) | done(Prefix, Counts)

pub fn prefix_text(prefix: [Int]) -> Text { "/" + prefix.map(choice => "{choice}").join("/") }

pub fn parse_prefix(word: Str) -> Prefix? {
  choices = try word.strip_prefix("/")
  var prefix = List<Int>()
  if choices.is_empty() { return prefix }
  for choice in choices.split('/') { prefix.push(try choice.to_int()) }
  prefix
}

fn parse_prefixes(words: [Str]) -> List<Prefix>? {
  var prefixes = List<Prefix>()
  for word in words { prefixes.push(try parse_prefix(word)) }
  prefixes
}

fn with_prefixes(start: Str, prefixes: [Prefix]) -> Text {
  start + prefixes.map(prefix => " {prefix_text(prefix)}").join("")
}

// Names are printed, so they can't hold anything that a terminal would act on.
fn is_name(word: Str) -> Bool {
  not word.is_empty() and not word.chars.any(c => c.is_unsafe_to_print())
}

spec fn is_new_count(word: Str, earlier: [Str]) -> Bool {
  word.cut('=') is (name, some(digits))
    and is_name(name)
    and (every other in earlier { other.cut('=').0 != name })
    and digits.size > 0
    and every c in digits { '0' <= c <= '9' }
}

// The reverse of `Counts.words`.
pub fn parse_counts(words: [Str]) -> Counts? {
  // No count is too large to be read.
  claim (result is not none) == every at in 0..words.size { is_new_count(words[at], words[..at]) }
  claim if result is some(counts) {
    every name: Name { counts.of(name) == stated_in(words, name) }
  }

  var counts = Counts {}
  for at, word in words {
    invariant every done in 0..at { is_new_count(words[done], words[..done]) }
    invariant every other in words[..at] {
      any key, _ in counts.by_name { other.cut('=').0 == key }
    }

    invariant every key, _ in counts.by_name {
      any other in words[..at] { other.cut('=').0 == key }
    }

    (name, some(digits)) = word.cut('=') else return none
    if not is_name(name) or counts.by_name.has(name) { return none }
    counts.by_name[name] = try Nat.parse_decimal(digits, max_digits: digits.size)
  }

  counts
}

// Describes a branch, as in "/0 skip /0/1 /0/2/5".
pub fn branch_text(prefix: Prefix, skipped: [Prefix]) -> Text {
  prefix_text(prefix) + if skipped.is_empty() { "" } else { with_prefixes(" skip", skipped) }
}

pub fn Order.line(self) -> Text {
  match self {
    :search(prefix, skipped) => "search {branch_text(prefix, skipped)}"
    :split => "split"
    :wrap_up => "wrap-up"
  }
}

pub fn Order.parse(line: [u8]) -> Order? {
  words = (try line.utf8()).words().list()
  match words {
    ["search", prefix] => :search(try parse_prefix(prefix), [])
    ["search", prefix, "skip", ..] =>
      :search(try parse_prefix(prefix), try parse_prefixes(words[3..]))
    ["split"] => :split
    ["wrap-up"] => :wrap_up
    else => none
  }
}

// Spreads the prefixes over as many `give` lines as they need.
fn give_lines(prefixes: [Text], max_bytes: Size) -> List<Text> {
  claim if max_bytes >= 4 and every prefix in prefixes { "give ".size + prefix.size <= max_bytes } {
    every line in result { line.size <= max_bytes }
  }

  var lines = List<Text>(), line = "give"
  for prefix in prefixes {
    if line.size + 1 + prefix.size > max_bytes { lines.push(replace(edit line, "give")) }
    line.add(" {prefix}")
  }

  lines.push(line)
  lines
}

pub fn Report.lines(self, max_bytes: Size = max_line_bytes) -> List<Text> {
  match self {
    :ready(search_name) => ["ready {search_name}"]
    :give(gifts) => give_lines(gifts.map(gift => prefix_text(gift)), max_bytes)
    :done(prefix, counts) => [
      "done {prefix_text(prefix)}" + counts.words().map(word => " {word}").join(""),
    ]
  }
}

pub fn Report.parse(line: [u8]) -> Report? {
  words = (try line.utf8()).words().list()
  match words {
    ["ready", search_name] if is_name(search_name) => :ready(search_name)
    ["give", ..] => :give(try parse_prefixes(words[1..]))
    ["done", prefix, ..] => :done(try parse_prefix(prefix), try parse_counts(words[2..]))
    else => none
  }
}
