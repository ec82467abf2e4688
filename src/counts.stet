// Named counts of any size, such as "tilings".
import big { Nat }

pub type Name = Text where not it.has('=')

pub data Counts { by_name: Map<Name, Nat> = Map() }

// A name that was never reported counts as 0.
pub spec fn Counts.of(self, name: Name) -> Int {
  if @by_name.get(name) is some(count) { count.value() } else { 0 }
}

pub fn Counts.add(edit self, other: Counts) {
  claim every name: Name { @of(name) == (old self).of(name) + other.of(name) }

  for name, count in other.by_name {
    @by_name[name] = if @by_name.get(name) is some(earlier) { earlier.add(count) } else { count }
  }
}

// The count that a word such as "tilings=12" gives for a name, which is 0 for any other name.
pub spec fn stated_by(word: [u8], name: Name) -> Int {
  if word.cut('=') is (key, some(digits)) and key == name { value_of_digits(digits, 10) } else { 0 }
}

pub spec fn stated_in(words: [[u8]], name: Name) -> Int { words.sum(word => stated_by(word, name)) }

pub spec fn spelled(entry: MapEntry<Name, Nat>, sign: Str) -> [u8] {
  entry.key + sign + decimal(entry.value.value())
}

// Returns "NAME=COUNT" for each.
pub fn Counts.words(self) -> List<Text> {
  claim every name: Name { stated_in(result, name) == @of(name) }

  words = @words_with("=")
  prove every name: Name { stated_in(words, name) == @of(name) } by {
    words_read_back(self, words, name)
  }

  words
}

// The words are sorted by name, so that it doesn't matter which came first.
pub fn Counts.words_with(self, sign: Str) -> List<Text> {
  claim @are_spelled_by(result, sign)

  entries = @by_name.entry_list().sorted_by(entry => entry.key[..])
  words = entries.map(entry => "{entry.key}{sign}{entry.value.decimal()}")
  proof permutation_map(entries, @by_name.entry_list(), entry => spelled(entry, sign))
  words
}

// There's one word for each name, in any order, and there are no others.
pub spec fn Counts.are_spelled_by(self, words: [[u8]], sign: Str) -> Bool {
  is_permutation(words, @by_name.entry_list().map(entry => spelled(entry, sign)))
}

spec fn count_in(entry: MapEntry<Name, Nat>, name: Name) -> Int {
  if entry.key == name { entry.value.value() } else { 0 }
}

proof fn words_read_back(counts: Counts, words: [[u8]], name: Name) {
  require counts.are_spelled_by(words, "=")
  claim stated_in(words, name) == counts.of(name)

  entries = counts.by_name.entry_list()
  prove every entry in entries {
    stated_by(spelled(entry, "="), name) == count_in(entry, name)
  } by {
    cut_join(entry.key, '=', decimal(entry.value.value()))
  }

  prove stated_in(words, name) == entries.sum(entry => count_in(entry, name))
}
