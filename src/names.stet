// Decides which names count as one, since a reader would take them for the same.
import unicode

internal fn is_blank(name: Str) -> Bool { as_seen(name).is_empty() }

// Finds the first name that counts as an earlier one, and returns the positions of both.
internal fn first_alike(names: [Str]) -> (Size, Size)? {
  claim (result is none) == names.all_distinct(name => name_key(name))
  claim if result is some((first, second)) { first < second < names.size }

  var first_with_key = Map<Text, Size>()
  for index, name in names {
    invariant every key, first in first_with_key { first < index and name_key(names[first]) == key }
    invariant every earlier in 0..index { first_with_key.get(name_key(names[earlier])) == earlier }

    if first_with_key.put(name_key(name), index) is some(first) { return (first, index) }
  }

  none
}

// Names with the same key count as one name.
internal fn name_key(name: Str) -> Text { with_one_i(unicode.name_key(as_seen(name))) }

const dot_above = '\u{307}'

// Turkish pairs i with İ and ı with I, where other languages pair i with I. A name doesn't say
// which language it's in, so all four are one letter. In lower case, İ is an i with a dot above.
fn with_one_i(lower_case: Str) -> Text {
  var key = "", is_on_i = false
  for char in unicode.nfd(lower_case.replace("ı", "i")).chars {
    if unicode.category(char) != :nonspacing_mark { is_on_i = char == 'i' }
    if not (is_on_i and char == dot_above) { key.push_char(char) }
  }

  key
}

// Pasted text often has marks that print as nothing, and spaces of other kinds or numbers.
fn as_seen(name: Str) -> Text {
  var visible = ""
  for char in name.chars {
    if not unicode.is_default_ignorable(char) { visible.push_char(char) }
  }

  unicode.words(visible).join(" ")
}
