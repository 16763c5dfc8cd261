// A set of places in a line, kept as one bit each. Unlike the library's BitSet, it can find what
// two sets share without making a third.

pub type Places { words: List<u64> }

spec fn has_bit(word: u64, bit: Int) -> Bool { 0 <= bit < 64 and ((word >> bit) & 1) == 1 }

pub spec fn Places.has(self, place: Int) -> Bool {
  place >= 0 and @words.get(place / 64) is some(word) and has_bit(word, place % 64)
}

// Returns the places that are marked true.
pub fn Places.of(marks: [Bool]) -> Places {
  claim every place: Int { result.has(place) == (marks.get(place) == true) }

  var places = Places { words: List.filled(marks.size.ceil_div(64), 0) }
  for done, is_marked in marks {
    if is_marked { places.words[done / 64] |= 1 << (done % 64) }
  }

  places
}

pub fn Places.remove(edit self, place: Size) {
  claim every each: Int { @has(each) == ((old self).has(each) and each != place) }

  @words[place / 64] &= ~(1 << (place % 64))
}

// Returns the first place that's in both sets. It's known that they share none before `from`.
pub fn Places.first_shared(self, other: Places, from: Size) -> Size? {
  claim if result is some(place) { @has(place) and other.has(place) }
  claim every place: Int {
    if @has(place) and other.has(place) {
      place < from or (result is some(first) and first <= place)
    }
  }

  for at in from / 64..min(@words.size, other.words.size) {
    shared = @words[at] & other.words[at]
    if shared != 0 { return at * 64 + shared.trailing_zeros() }
  }

  none
}

test "the first shared place is found in any word" (marks: List<(Bool, Bool)>, gap: u8) {
  padded = List.filled(gap, (true, false)) + marks
  var places = Places.of(padded.map(pair => pair.0))
  other = Places.of(padded.map(pair => pair.1))
  for place, pair in padded {
    if pair != (true, true) { continue }
    expect places.first_shared(other, 0) == place and places.first_shared(other, place) == place
    places.remove(place)
  }

  expect places.first_shared(other, 0) is none
}
