// A map from names to values, which is quick to ask about a name that was used before.
//
// The Map has the contents. Beside it are guesses at where a name is: one for each fingerprint, and
// the entry that was edited last. A guess is only trusted if that entry has the name, so one that's
// stale or shared just costs an ordinary lookup.

// Few names share a guess, until there are too many for the guesses to stay in a processor's cache.
const guesses_per_name = 16
const most_guesses = 1 << 16

// An entry has its name's words too, so that checking a guess doesn't wait to load the name.
pub data Entry<Value: Owned> { words: [u64; 5], value: Value }

pub type NameTable<Value: Owned> {
  pub readonly entries: Map<Text, Entry<Value>>,

  // The size is a power of two.
  guesses: List<u16>,
  latest: Size = 0,
} where guesses.size > 0
  claim every name, entry in @entries {
    if is_handy(name) { entry.words == words(name) }
  }

// What the Map has for a name.
pub spec fn NameTable.value(self, name: Str) -> Value? { @entries.get(name)?.value }

pub spec fn NameTable.differs_only_at(self, name: Str, earlier: NameTable<Value>) -> Bool {
  every other: Text {
    other == name or identical(@value(other), earlier.value(other))
  }
}

pub fn NameTable.new() -> NameTable<Value> {
  claim result.entries.is_empty()

  NameTable { entries: Map(), guesses: [0] }
}

pub inline fn NameTable.get(self, name: Str) -> read Value? {
  claim identical(result, @value(name))
  claim never panics

  @entries.value_at(@guess(name) else try @search(name)).value
}

// The same, but quicker if the name is the one that was edited last.
pub inline fn NameTable.get_latest(self, name: Str) -> read Value? {
  claim identical(result, @value(name))
  claim never panics

  is_latest = is_handy(name) and @is_at(@latest, name)
  @entries.value_at(if is_latest { @latest } else { try @search(name) }).value
}

// The same, for a name that's about to be edited, which is when the guesses are improved.
pub inline fn NameTable.get_to_edit(edit self, name: Str) -> edit Value? {
  @latest = @guess(name) else try @search_and_remember(name)
  @entries.value_at(@latest).value
}

// Adds a name that isn't in the table.
pub fn NameTable.add(edit self, name: Str, take value: Value) {
  proved require @value(name) is none
  claim identical(@value(name), some(value)) and @differs_only_at(name, old self)

  entry = Entry { words: if is_handy(name) { words(name) } else { [0; 5] }, value }
  @latest = @entries.position_or_insert(name, entry)
  @remember(name, @latest)
}

pub fn NameTable.remove(edit self, name: Str) {
  claim @value(name) is none and @differs_only_at(name, old self)

  _ = @entries.swap_remove(name)
}

inline fn NameTable.guess(self, name: Str) -> Size? {
  claim result is none or result == @entries.position(name)

  if not is_handy(name) { return none }
  at = @guesses[@slot(name)]
  if @is_at(at, name) { at } else { none }
}

fn NameTable.search(self, name: Str) -> Size? {
  claim result == @entries.position(name)

  @guess(name) else @entries.position(name)
}

fn NameTable.search_and_remember(edit self, name: Str) -> Size? {
  claim result == @entries.position(name) and identical(@entries, old @entries)

  at = try @entries.position(name)
  @remember(name, at)
  at
}

fn NameTable.remember(edit self, name: Str, at: Size) {
  claim identical(@entries, old @entries)
  claim never panics

  if not is_handy(name) { return }
  if @guesses.size < min(@entries.size * guesses_per_name, most_guesses) {
    @guesses = List.filled(max(2 * @guesses.size, guesses_per_name), 0)
  }

  if u16.of(at) is some(guess) { @guesses[@slot(name)] = guess }
}

// Whether five words can cover a name. Any other is left to the Map.
inline fn is_handy(name: [u8]) -> Bool { 8 <= name.size <= 5 * 8 }

// The words are spread evenly, and may overlap, so that there's no branch on the name's size.
inline fn words(name: [u8]) -> [u64; 5] {
  require is_handy(name)

  last = name.size - 8
  [
    name.load_le64(0),
    name.load_le64(last >> 2),
    name.load_le64(last >> 1),
    name.load_le64((3 * last) >> 2),
    name.load_le64(last),
  ]
}

inline fn NameTable.slot(self, name: Str) -> Int {
  require is_handy(name)

  [a, b, c, d, e] = words(name)
  mixed = a +% b.rotate_left(13) +% c.rotate_left(26) +% d.rotate_left(39) +% e.rotate_left(52)
  Int((mixed *% 0x9e37_79b9_7f4a_7c15) >> 48) & (@guesses.size - 1)
}

inline fn NameTable.is_at(self, at: Size, name: Str) -> Bool {
  require is_handy(name)
  claim if result { at < @entries.size and @entries.key_at(at) == name }

  if at >= @entries.size or @entries.key_at(at).size != name.size { return false }
  (these, those) = (words(name), @entries.value_at(at).words)
  var difference: u64 = 0
  for k in 0..5 {
    invariant difference != 0 or every done in 0..k { these[done] == those[done] }

    difference |= these[k] ^ those[k]
  }

  proof if difference == 0 { words_cover(name, @entries.key_at(at)) }
  difference == 0
}

// Between them, the words have every byte of a name.
proof fn words_cover(name: [u8], other: [u8]) {
  require is_handy(name), other.size == name.size, words(name) == words(other)
  claim name == other

  loads_same(name, 0, other, 0)
}
