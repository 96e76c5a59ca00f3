import ./helpers { ann }

// Returns the wording as a card and a history quote it.
fn as_shown(wording: Wording) -> Text {
  var state = State.new()
  fingerprint = state.add(:risk, "R", wording, ann)
  line = first_line(state, "R", :risk, fingerprint)
  quoted = line[line.find_or_end('"')..]
  expect version_line(state, "R", fingerprint).ends_with(quoted)
  quoted.trim_suffix("\n")
}

// Every character that has the Unicode property, and that a wording may hold.
fn chars_with(property: Str) -> List<Char> {
  ranges = unicode.property_ranges(property) else panic("Unicode has this property")
  ranges.chunks(2).list().flat_map(range => allowed_chars(range[0], range[1]))
}

fn allowed_chars(first: Int, last: Int) -> List<Char> {
  List
    .filled_by(last + 1 - first, n => first + n)
    .filter_map(code => Char.of(u32(code)))
    .filter(c => Wording.of("a{c}") is not none)
}

test "every character that's invisible, or passes for a space, is spelled out" {
  for c in chars_with(each("Default_Ignorable_Code_Point", "White_Space", "Cf")) {
    expect as_shown("a{c}").is_ascii()
  }
}

test "a client reads every character back exactly" {
  set_time_limit(120s)
  for chars in allowed_chars(0, 0x10ffff).chunks(1_000) {
    wording: Wording = chars.map(c => "{c}").join("")
    expect json.unquote(as_shown(wording)) == wording
  }
}

test "a client reads any wording back exactly" (wording: Wording) {
  expect json.unquote(as_shown(wording)) == wording
}

test "what can be seen is shown as it is" {
  wording: Wording = each("≤ 25 µg at 37 °C", "Überdosis", "過量投与", "جرعة", "⚠")
  expect as_shown(wording) == "\"{wording}\""
}
