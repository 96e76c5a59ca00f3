// Runs random steps on the real code and on a plain model of SPEC.md, and compares what a screen
// shows with what the model says. The model keeps whole wordings, and calls none of the real code.
import ./changes
import ./protocol
import ./team { User }
import ./words { fingerprint_of }

// With so few names and wordings, random steps often meet, and often restore a wording.
type Name = risk1 | risk2 | requirement1 | requirement2 | test1 | test2
type Words = a | b

table Pair | upper: Name   | lower: Name {
  r1s1     | :risk1        | :requirement1
  r1s2     | :risk1        | :requirement2
  r2s1     | :risk2        | :requirement1
  s1t1     | :requirement1 | :test1
  s1t2     | :requirement1 | :test2
  s2t2     | :requirement2 | :test2
}

type Step =
  | add(Name)
  | reword(Name, seen: Words, to: Words)
  | remove(Name, seen: Words)
  | link(Pair)
  | unlink(Pair)
  | confirm(Pair, upper_seen: Words, lower_seen: Words)
  | passes(Name, seen: Words)
  | breaks(Name)

fn Name.kind(self) -> Str { @name[..@name.size - 1] }

// ## The model

type Model {
  used: List<Name> = [],
  wordings: Map<Name, Words> = Map(),
  links: List<Pair> = [],
  reviews: List<(Pair, Words, Words)> = [],
  passed_as: Map<Name, Words> = Map(),
}

fn Model.says(self, name: Name, words: Words) -> Bool { @wordings.get(name) == words }

fn Model.allows(self, step: Step) -> Bool {
  match step {
    :add(name) => not @used.has(name)
    :reword(name, seen, _) => @says(name, seen)
    :remove(name, seen) =>
      @says(name, seen) and not @links.any(pair => pair.upper == name or pair.lower == name)
    :link(pair) => @wordings.has(pair.upper) and @wordings.has(pair.lower) and not @links.has(pair)
    :unlink(pair) => @links.has(pair)
    :confirm(pair, upper, lower) =>
      @links.has(pair) and @says(pair.upper, upper) and @says(pair.lower, lower)
    :passes(name, seen) => name.kind() == "test" and @says(name, seen)
    :breaks(name) => name.kind() == "test" and @wordings.has(name)
  }
}

fn Model.apply(edit self, step: Step) {
  match step {
    :add(name) => {
      @used.push(name)
      @wordings[name] = :a
    }
    :reword(name, _, to) => @wordings[name] = to
    :remove(name, _) => _ = @wordings.swap_remove(name)
    :link(pair) => @links.push(pair)
    :unlink(pair) => {
      @links.retain(other => other != pair)
      @reviews.retain(review => review.0 != pair)
    }
    :confirm(pair, upper, lower) => @reviews.push((pair, upper, lower))
    :passes(name, seen) => @passed_as[name] = seen
    :breaks(name) => _ = @passed_as.swap_remove(name)
  }
}

fn Model.link_status(self, pair: Pair) -> Str {
  reviews = @reviews.filter(review => review.0 == pair)
  if reviews.is_empty() { return "unreviewed" }
  is_current =
    reviews.any(((_, upper, lower)) => @says(pair.upper, upper) and @says(pair.lower, lower))
  if is_current { "confirmed" } else { "suspect" }
}

// Whether a risk is covered, a requirement is verified or a test is passing.
fn Model.is_good(self, name: Name) -> Bool {
  if name.kind() == "test" {
    return @passed_as.get(name) is some(words) and @says(name, words)
  }

  below = @links.filter(pair => pair.upper == name)
  not below.is_empty()
    and below.all(pair => @link_status(pair) == "confirmed" and @is_good(pair.lower))
}

// ## The real code

fn Words.print(self) -> Text { fingerprint_of(@name) }

fn Step.line(self) -> Text {
  match self {
    :add(name) => "add {name.kind()} {name} \"a\""
    :reword(name, seen, to) => "edit {name} {seen.print()} \"{to}\""
    :remove(name, seen) => "remove {name} {seen.print()}"
    :link(pair) => "link {pair.upper} {pair.lower}"
    :unlink(pair) => "unlink {pair.upper} {pair.lower}"
    :confirm(pair, upper, lower) =>
      "confirm {pair.upper} {upper.print()} {pair.lower} {lower.print()}"
    :passes(name, seen) => "pass {name} {seen.print()}"
    :breaks(name) => "fail {name}"
  }
}

// Returns whether the step was accepted.
fn run(edit state: State, step: Step) -> Bool {
  :change(change) = protocol.parse(step.line()) else panic("every step is a change")
  before = copy state
  _ = changes.apply(
    edit state,
    User { name: "rita", role: :reviewer },
    Moment.epoch(),
    change,
  ) catch _ {
    return false
  }

  state.stamp_changes(before)
  true
}

// A client that keeps the latest card for each id.
type Mirror { screen: Screen = Screen.new(), cards: Map<Text, Text> = Map(), totals: Text = "" }

fn Mirror.catch_up(edit self, state: State) {
  if not @screen.is_behind(state) { return }
  var sent = List<Text>()
  @totals = @screen.catch_up(state, card => sent.push(card))
  for card in sent {
    id = card.words().get(1) else panic("a card's second word is its id")
    if card == "removed {id}\n" { _ = @cards.swap_remove(id) } else { @cards[id] = card }
  }
}

fn Mirror.expect_to_show(self, model: Model) {
  expect @cards.size == model.wordings.size
  for name, words in model.wordings {
    card = @cards[name.name]
    expect card.starts_with("{name.kind()} {name} {words.print()} \"{words}\"\n")
    expect card.contains("\n  open ") == not model.is_good(name)

    below = model.links.filter(pair => pair.upper == name)
    expect card.count("\n  link ") == below.size
    for pair in below {
      expect card.contains("\n  link {pair.lower} {model.link_status(pair)}")
    }
  }

  risks = model.wordings.keys().filter(name => name.kind() == "risk")
  expect @totals.starts_with("coverage {risks.count(risk => model.is_good(risk))}/{risks.size} ")
}

// Random steps would seldom cover a risk, so a run begins with some or all of these.
fn steps_to_cover_everything() -> List<Step> {
  Name.all.map(name => Step.add(name))
    + Pair.all.flat_map(pair => [Step.link(pair), Step.confirm(pair, :a, :a)])
    + [Step.passes(:test1, :a), Step.passes(:test2, :a)]
}

type Start = empty | unlinked | covered

test "every screen agrees with the model, however far it falls behind" (
  start: Start,
  steps: List<(Step, Bool)>,
) {
  setup = steps_to_cover_everything()
  setup_size = match start {
    :empty => 0
    :unlinked => Name.all.size
    :covered => setup.size
  }

  var state = State.new(), model = Model {}, prompt = Mirror {}, slow = Mirror {}
  for (step, slow_catches_up) in setup[..setup_size].map(step => (step, true)) + steps {
    expect run(edit state, step) == model.allows(step)
    if model.allows(step) { model.apply(step) }

    prompt.catch_up(state)
    prompt.expect_to_show(model)

    // This also compares the chains, which the model doesn't work out.
    var fresh = Mirror {}
    fresh.catch_up(state)
    expect prompt.cards == fresh.cards
    if slow_catches_up {
      slow.catch_up(state)
      expect slow.cards == fresh.cards and slow.totals == fresh.totals
    }
  }
}
