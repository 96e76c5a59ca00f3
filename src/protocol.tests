test "a wording keeps its spaces, quotes and line breaks" {
  expect parse(`add risk HAZ-1 " Say \"stop\"\n\u00b5g "`)
    == :change(:add(:risk, "HAZ-1", " Say \"stop\"\nµg "))
}

test "whatever a client quotes is read back exactly" (wording: Wording) {
  expect parse("add test T {json.quote(wording)}") == :change(:add(:test, "T", wording))
}

test "a wording that could mislead a reviewer is refused" {
  quoted = each(`""`, `" \n"`, `"a\rb"`, `"a\u001b[2K"`, `"10 \u202emg"`, `"\ud800"`)
  expect parse("add risk R {quoted}") fails Refusal.bad_request
}

test "the longest id and wording fit on a line, however they're escaped" {
  id = "i".repeat(64)
  line = "add requirement {id} \"{`\u0061`.repeat(8_000)}\""
  expect line.size <= max_line_size
  expect parse(line) == :change(:add(:requirement, id, "a".repeat(8_000)))
  expect parse("add risk R \"{"a".repeat(8_001)}\"") fails Refusal.bad_request
  expect parse("show {id}i") fails Refusal.bad_request
}

test "a command with the wrong arguments is told apart from a line that isn't a command" {
  line = each(`add risk R`, `add hazard R "a"`, `add risk R "a" b`, `show`, `show R "a"`, `show >`)
  expect parse(line) fails Refusal.bad_request
  expect parse(each("", "SHOW R", "GET / HTTP/1.1")) fails Refusal.unknown_command
}

test "a build is written like an id, and a failure names none" {
  seen = "0123456789abcdef"
  line =
    each("build", "build B 1", "build B>1", "pass T {seen} B>1", "pass T {seen} B 1", "fail T B")
  expect parse(line) fails Refusal.bad_request
}

test "a release names a revision in digits" {
  expect parse("release 1.0 15") == :change(:release("1.0", 15))
  arguments = each("R", "R -1", "R +1", "R 1.0", "R x", "R 1 2", "R>1 1", "R {"9".repeat(19)}")
  expect parse("release {arguments}") fails Refusal.bad_request
}
