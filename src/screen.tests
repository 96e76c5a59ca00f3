// Runs random steps on the real code and on a plain model of SPEC.md, and compares what a screen
// shows with what the model says. The model keeps whole wordings, and calls none of the real code.
import ./changes
import ./protocol
import ./releases
import ./team { Role, User }
import ./words { fingerprint_of }

// With so few names and wordings, random steps often meet, and often restore a wording.
type Name = risk1 | risk2 | requirement1 | requirement2 | test1 | test2
type Words = a | b
type Software = build1 | build2
type Label = v1 | v10 | v2

table Pair | upper: Name   | lower: Name {
  r1s1     | :risk1        | :requirement1
  r1s2     | :risk1        | :requirement2
  r2s1     | :risk2        | :requirement1
  s1t1     | :requirement1 | :test1
  s1t2     | :requirement1 | :test2
  s2t2     | :requirement2 | :test2
}

type Step =
  | add(Name)
  | reword(Name, seen: Words, to: Words)
  | remove(Name, seen: Words)
  | link(Pair)
  | unlink(Pair)
  | confirm(Pair, upper_seen: Words, lower_seen: Words)
  | passes(Name, seen: Words, on: Software?)
  | breaks(Name)
  | switch(Software)
  | release(Label, is_up_to_date: Bool)

table Person | role: Role {
  rita       | :reviewer
  ravi       | :reviewer
  ann        | :member
  vic        | :viewer
}

fn Name.kind(self) -> Str { @name[..@name.size - 1] }

// ## The model

type Model {
  used: List<Name> = [],
  wordings: Map<Name, Words> = Map(),
  links: List<Pair> = [],
  reviews: List<ModelReview> = [],
  runs: Map<Name, ModelRun> = Map(),
  build: Software? = none,
  build_line: Text = "",
  reports: Map<Label, Text> = Map(),  // each release's line and report
  record: List<Text> = [],  // every `unlinked` and `removed` line, in the order that they happened
}

type ModelReview { pair: Pair, upper: Words, lower: Words, reviewer: Person }
type ModelRun { passed_as: Words?, on: Software?, reporter: Person }

fn Model.says(self, name: Name, words: Words) -> Bool { @wordings.get(name) == words }

fn Model.has_failed(self, name: Name) -> Bool {
  @runs.get(name) is some(run) and run.passed_as is none
}

fn Model.is_for_reviewers(self, step: Step) -> Bool {
  match step {
    :confirm(_, _, _) | :release(_, _) => true
    :unlink(pair) => @latest_review(pair) is not none
      or @has_failed(pair.lower)
      or @below(pair.lower).any(next => @has_failed(next.lower))
    :remove(name, _) => name.kind() == "risk"
    else => false
  }
}

fn Model.allows(self, person: Person, step: Step) -> Bool {
  if person is :vic or (person is :ann and @is_for_reviewers(step)) { return false }
  match step {
    :add(name) => not @used.has(name)
    :reword(name, seen, _) => @says(name, seen)
    :remove(name, seen) =>
      @says(name, seen) and not @links.any(pair => pair.upper == name or pair.lower == name)
    :link(pair) => @wordings.has(pair.upper) and @wordings.has(pair.lower) and not @links.has(pair)
    :unlink(pair) => @links.has(pair)
    :confirm(pair, upper, lower) =>
      @links.has(pair) and @says(pair.upper, upper) and @says(pair.lower, lower)
    :passes(name, seen, on) => name.kind() == "test" and @says(name, seen) and on == @build
    :breaks(name) => name.kind() == "test" and @wordings.has(name)
    :switch(_) => true
    :release(label, is_up_to_date) => not @reports.has(label)
      and is_up_to_date
      and @build is not none
      and not @risks().is_empty()
      and @risks().all(risk => @why_open(risk) is none)
  }
}

fn Model.apply(edit self, person: Person, step: Step, revision: Int) {
  match step {
    :add(name) => {
      @used.push(name)
      @wordings[name] = :a
    }
    :reword(name, _, to) => @wordings[name] = to
    :remove(name, _) => {
      _ = @wordings.swap_remove(name)
      @record.push("removed {name} {person} {time}\n")
    }
    :link(pair) => @links.push(pair)
    :unlink(pair) => {
      @links.retain(other => other != pair)
      @reviews.retain(review => review.pair != pair)
      @record.push("unlinked {pair.upper} {pair.lower} {person} {time}\n")
    }
    :confirm(pair, upper, lower) => {
      review = ModelReview { pair, upper, lower, reviewer: person }
      if @current_review(pair) is none { @reviews.push(review) }
    }
    :passes(name, seen, on) => @runs[name] = ModelRun { passed_as: seen, on, reporter: person }
    :breaks(name) => @runs[name] = ModelRun { passed_as: none, on: none, reporter: person }
    :switch(build) => if @build != build {
      @build = build
      @build_line = "build {build} {person} {time}\n"
    }
    :release(label, _) => {
      line = "release {label}{last_word(@build)} {revision} {person} {time}\n"
      body = @wordings.keys().sorted_by(name => name.name).map(name => @card(name)).join("")
      @reports[label] = "{line}{body}{@totals(revision)}"
    }
  }
}

fn Model.risks(self) -> List<Name> { @wordings.keys().filter(name => name.kind() == "risk") }

fn Model.totals(self, revision: Int) -> Text {
  covered = @risks().count(risk => @why_open(risk) is none)
  "{@totals_line()}{@build_line}coverage {covered}/{@risks().size} revision {revision}\n"
}

fn Model.totals_line(self) -> Text {
  requirements = @wordings.keys().filter(name => name.kind() == "requirement")
  tests = @wordings.keys().filter(name => name.kind() == "test")
  verified = requirements.count(name => @card(name).ends_with("  verified\n"))
  passing = tests.count(name => @card(name).ends_with("  passing\n"))
  failed = tests.count(name => @has_failed(name))
  "totals verified {verified}/{requirements.size} passing {passing}/{tests.size} failed {failed}\n"
}

fn Model.current_review(self, pair: Pair) -> ModelReview? {
  @reviews.first_where(review => {
    review.pair == pair and @says(pair.upper, review.upper) and @says(pair.lower, review.lower)
  })
}

fn Model.latest_review(self, pair: Pair) -> ModelReview? {
  @reviews.last_where(review => review.pair == pair)
}

fn Model.below(self, name: Name) -> List<Pair> {
  @links.filter(pair => pair.upper == name).sorted_by(pair => pair.lower.name)
}

// Returns the chain and its reason, or none if the item is covered, verified or passing.
fn Model.why_open(self, name: Name) -> Text? {
  if name.kind() == "test" {
    run = @runs.get(name) else return "{name} test_not_run"
    words = run.passed_as else return "{name} test_failed"
    if not @says(name, words) { return "{name} pass_outdated" }
    return if run.on == @build { none } else { "{name} pass_other_build" }
  }

  if @below(name).is_empty() {
    return if name.kind() == "risk" { "{name} no_safeguard" } else { "{name} no_test" }
  }

  for pair in @below(name) {
    if @latest_review(pair) is none { return "{name} > {pair.lower} link_unreviewed" }
    if @current_review(pair) is none { return "{name} > {pair.lower} link_suspect" }
    if @why_open(pair.lower) is some(rest) { return "{name} > {rest}" }
  }

  none
}

// Every step is taken at this time.
const time = "1970-01-01T00:00:00.000Z"

fn ModelReview.print(self) -> Text { "{@upper.print()} {@lower.print()} {@reviewer} {time}" }

fn last_word(build: Software?) -> Text {
  if build is some(name) { " {name}" } else { "" }
}

// Returns the card that README.md describes.
fn Model.card(self, name: Name) -> Text {
  var card = "{name.kind()} {name} {@wordings[name].print()} \"{@wordings[name]}\"\n"
  for pair in @below(name) {
    status: Text = match (@current_review(pair), @latest_review(pair)) {
      (some(review), _) => "confirmed {review.print()}"
      (none, some(review)) => "suspect {review.print()}"
      (none, none) => "unreviewed"
    }

    card.add("  link {pair.lower} {status}\n")
  }

  if @runs.get(name) is some(run) {
    outcome: Text = if run.passed_as is some(words) { "passed {words.print()}" } else { "failed" }
    card.add("  run {outcome} {run.reporter} {time}{last_word(run.on)}\n")
  }

  if @why_open(name) is some(why) { return "{card}  open {why}\n" }
  match name.kind() {
    "risk" => "{card}  covered\n"
    "requirement" => "{card}  verified\n"
    else => "{card}  passing\n"
  }
}

// ## The real code

fn Words.print(self) -> Text { fingerprint_of(@name) }

fn Step.line(self, revision: Int) -> Text {
  match self {
    :add(name) => "add {name.kind()} {name} \"a\""
    :reword(name, seen, to) => "edit {name} {seen.print()} \"{to}\""
    :remove(name, seen) => "remove {name} {seen.print()}"
    :link(pair) => "link {pair.upper} {pair.lower}"
    :unlink(pair) => "unlink {pair.upper} {pair.lower}"
    :confirm(pair, upper, lower) =>
      "confirm {pair.upper} {upper.print()} {pair.lower} {lower.print()}"
    :passes(name, seen, on) => "pass {name} {seen.print()}{last_word(on)}"
    :breaks(name) => "fail {name}"
    :switch(build) => "build {build}"
    :release(label, is_up_to_date) =>
      "release {label} {if is_up_to_date { revision } else { revision + 1 }}"
  }
}

// Returns whether the step was accepted.
fn run(edit state: State, person: Person, step: Step) -> Bool {
  :change(change) = protocol.parse(step.line(state.revision)) else panic("every step is a change")
  before = copy state
  _ = changes.apply(
    edit state,
    User { name: person.name, role: person.role },
    Moment.epoch(),
    change,
  ) catch _ {
    return false
  }

  state.stamp_changes(before)
  true
}

// A client that keeps the latest card for each id.
type Mirror { screen: Screen = Screen.new(), cards: Map<Text, Text> = Map(), totals: Text = "" }

fn Mirror.catch_up(edit self, state: State) {
  if not @screen.is_behind(state) { return }
  var sent = List<Text>()
  @totals = @screen.catch_up(
    Frozen.of(copy state),
    () => {},
    line => {
      text = line.text
      if text.starts_with("  ") { sent[sent.size - 1].add(text) } else { sent.push(text) }
    },
  )

  for card in sent {
    id = card.words().get(1) else panic("a card's second word is its id")
    if card == "removed {id}\n" { _ = @cards.swap_remove(id) } else { @cards[id] = card }
  }
}

fn Mirror.expect_to_show(self, model: Model, revision: Int) {
  expect @cards.size == model.wordings.size
  for name, _ in model.wordings { expect @cards[name.name] == model.card(name) }
  expect @totals == model.totals(revision)
}

// Random steps would seldom cover a risk, so a run begins with some or all of these.
fn steps_to_cover_everything() -> List<Step> {
  Name.all.map(name => Step.add(name))
    + Pair.all.flat_map(pair => [Step.link(pair), Step.confirm(pair, :a, :a)])
    + [Step.passes(:test1, :a, none), Step.passes(:test2, :a, none)]
    + [Step.switch(:build1), Step.passes(:test1, :a, :build1), Step.passes(:test2, :a, :build1)]
    + [Step.release(:v10, true)]
}

// A prompt screen catches up after every step, and a slow one only when it's told to.
type Trial {
  state: State = State.new(),
  model: Model = Model {},
  prompt: Mirror = Mirror {},
  slow: Mirror = Mirror {},
}

fn Trial.take_step(edit self, person: Person, step: Step, slow_catches_up: Bool) {
  is_allowed = @model.allows(person, step)
  revision = @state.revision
  expect run(edit @state, person, step) == is_allowed
  if is_allowed { @model.apply(person, step, revision) }

  expect @state.releases.all_by(it => it.number).keys()
    == @model.reports.map((label, _) => "{label}")
  for label, report in @model.reports {
    var sent = ""
    releases.read_back(@state, label.name, text => sent.add(text))
    expect sent == report
  }

  for name in Name.all {
    lines = @state.deletions.all().under(name.name).map(row => cards.deletion_line(row.value()))
    expect lines == @model.record.filter(line => line.words().has(name.name))
  }

  var fresh = Mirror {}
  fresh.catch_up(@state)
  fresh.expect_to_show(@model, @state.revision)

  @prompt.catch_up(@state)
  expect @prompt.cards == fresh.cards and @prompt.totals == fresh.totals
  if slow_catches_up {
    @slow.catch_up(@state)
    expect @slow.cards == fresh.cards and @slow.totals == fresh.totals
  }
}

type Start = empty | unlinked | covered | released

fn Trial.new(start: Start) -> Trial {
  setup = steps_to_cover_everything()
  setup_size = match start {
    :empty => 0
    :unlinked => Name.all.size
    :covered => setup.size - 4
    :released => setup.size
  }

  var trial = Trial {}
  for step in setup[..setup_size] { trial.take_step(:rita, step, slow_catches_up: true) }
  trial
}

test "every screen agrees with the model, however far it falls behind" (
  start: Start,
  steps: List<(Person, Step, Bool)>,
) {
  var trial = Trial(start)
  for (person, step, slow_catches_up) in steps {
    trial.take_step(person, step, slow_catches_up)

    // A reviewer tries it too, so that a lack of rights never keeps a step from being tested.
    if person.role is not :reviewer { trial.take_step(:ravi, step, slow_catches_up) }
  }
}

test "a suspect link names its latest review, and a restored one the review that saw it" {
  var trial = Trial(:covered)
  steps: List<Step> = [
    :reword(:requirement1, :a, :b),
    :confirm(:r1s1, :a, :b),
    :reword(:risk1, :a, :b),
    :reword(:requirement1, :b, :a),
    :reword(:risk1, :b, :a),
  ]
  for step in steps { trial.take_step(:ravi, step, slow_catches_up: false) }
}

test "a screen that falls behind over a switch of build still hears of a removal" {
  var trial = Trial(:released)
  steps: List<Step> = [:unlink(:s1t1), :remove(:test1, :a), :switch(:build2)]
  for step in steps { trial.take_step(:ravi, step, slow_catches_up: false) }
  trial.take_step(:ann, :switch(each(Software.all)), slow_catches_up: true)
}
