// Named counts of any size, such as "tilings".
import big { Nat }

pub data Counts { by_name: Map<Text, Nat> = Map() }

// A name that was never reported counts as 0.
pub spec fn Counts.of(self, name: Text) -> Int {
  if @by_name.get(name) is some(count) { count.value() } else { 0 }
}

pub fn Counts.add(edit self, other: Counts) {
  claim every name: Text { @of(name) == (old self).of(name) + other.of(name) }

  for name, count in other.by_name {
    @by_name[name] = if @by_name.get(name) is some(earlier) { earlier.add(count) } else { count }
  }
}

// Returns "NAME=COUNT" for each, sorted by name so that it doesn't matter which came first.
pub fn Counts.words(self) -> List<Text> {
  @by_name.entry_list().sorted_by(entry => entry.key[..]).map(entry => "{entry.key}={entry.value}")
}
