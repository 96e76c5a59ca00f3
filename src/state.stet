// The saved data, and the only functions that can change it.
import server/saved_state
import server/store
import ./meaning {
  is_confirmed, is_current, is_fully_covered, is_layered, is_linked, is_stamped_after, is_valid,
  leads_to, wording_now, wording_of,
}
import ./refusal { Refusal }
import ./words { Fingerprint, Id, Wording, fingerprint_of }

const max_items = 20_000
const max_links = 100_000
const max_reviews_per_link = 1_000
const max_versions_per_item = 10_000

pub type Kind = risk | requirement | test

// Only a test has a run.
pub data Item { kind: Kind, fingerprint: Fingerprint, last_run: Run? = none }

// A pass only counts for the wording and the build that were run. A failure counts whatever they
// are, so that no edit, restore or switch of build can hide it.
pub type Outcome = passed(Fingerprint) | failed

// Only a pass names a build, and only once there is one.
pub data Run { outcome: Outcome, reporter: Signature, build: Id? = none }

// The build that's under test, and who last switched to it.
pub data Build { name: Id, by: Signature }

// Who did something, and when.
pub data Signature { name: Id, at: Moment }

// A wording that an item has had. They're numbered from 1, in the order that they were first used.
pub data Version { wording: Wording, number: Int, author: Signature }

// A reviewer's word that a link is right, with exactly these wordings at its ends.
pub data Review { upper: Fingerprint, lower: Fingerprint, reviewer: Signature }

// A link is stored under the ids of its upper and lower ends. The upper depends on the lower.
// It keeps all of its reviews, oldest first, since any of their wordings may be restored.
pub data Link { reviews: List<Review> = [] }

pub fn Link.review_of(self, upper: Fingerprint, lower: Fingerprint) -> Review? {
  @reviews.first_where(review => review.upper == upper and review.lower == lower)
}

pub data LinkIndexes { lower: store.Index<Id> }

pub LinkIndexes is store.Indexes<(Id, Id), Link> {
  fn add_keys(edit self, ends: (Id, Id), _link: Link) { @lower.add(ends.1) }
}

table can_link(upper: Kind, lower: Kind) -> Bool {
  :risk        | :requirement => true
  :requirement | :test        => true
  _            | _            => false
}

// What an `unlink` or a `remove` took out of the trace.
pub type Deleted = link(upper: Id, lower: Id) | item(id: Id)

// A deletion is stored under the id of the item, or of each end of the link, and the number of
// that item's earlier ones. Its time wouldn't keep them in order, since a clock can be set back.
pub data Deletion { what: Deleted, by: Signature }

// The numbers on a `totals` line.
pub data Totals { verified: Int, requirements: Int, passing: Int, tests: Int, failed: Int }

// A reviewer's word for the trace as it stood at one revision, when all of its risks were covered.
// They're numbered from 1, in the order of signing.
pub data Release {
  number: Int,
  build: Build,
  revision: Int,
  risks: Int,
  signer: Signature,
  totals: Totals? = none,  // One that was signed before reports had totals stays without them.
}

pub data ReleaseIndexes { number: store.Index<Int> }

pub ReleaseIndexes is store.Indexes<Id, Release> {
  fn add_keys(edit self, _name: Id, release: Release) { @number.add(release.number) }
}

// A card as it read at a release, stored under the release's name and the item's id. `body` is its
// text after the first line. The wordings can come to more than one change may write, so they're
// left in `versions`, which never changes them.
pub data SignedCard { kind: Kind, fingerprint: Fingerprint, body: Text }

// The revision in which an item, or one of the links below it, last changed. It outlasts the item.
pub data Stamp { revision: Int }

pub data StampIndexes { revision: store.Index<Int> }

pub StampIndexes is store.Indexes<Id, Stamp> {
  fn add_keys(edit self, _id: Id, stamp: Stamp) { @revision.add(stamp.revision) }
}

pub type State {
  pub readonly revision: Int = 0,  // This counts the changes that made a difference.
  pub readonly build: Build? = none,
  pub readonly stamps: store.Table<Id, Stamp, store.InMemory, StampIndexes> = store.Table(),
  pub readonly items: store.Table<Id, Item> = store.Table(),
  pub readonly versions: store.Table<(Id, Fingerprint), Version> = store.Table(),
  pub readonly links: store.Table<(Id, Id), Link, store.InMemory, LinkIndexes> = store.Table(),
  pub readonly deletions: store.Table<(Id, Int), Deletion> = store.Table(),
  pub readonly releases: store.Table<Id, Release, store.InMemory, ReleaseIndexes> = store.Table(),
  pub readonly signed_cards: store.Table<(Id, Id), SignedCard> = store.Table(),
}

pub const database = saved_state.Database<State>.new()

pub fn State.new() -> State { State {} }

pub State is store.Tables

pub State is saved_state.Stored {
  // Stamping here, and not in each command, means that no command can forget to tell the screens.
  fn add_to_change(before: State, edit after: State, edit _tx: saved_state.Tx) {
    after.stamp_changes(before)
  }

  // This runs after every change, and nothing is saved if a rule is broken.
  fn rules(before: State, after: State, edit tx: saved_state.Tx) {
    keep(edit tx, "a fingerprint names the same wording forever", keeps_versions(before, after))
    keep(edit tx, "a deletion is on record forever", keeps_deletions(before, after))
    keep(edit tx, "a release is on record forever", keeps_releases(before, after))
    keep(edit tx, "a release's cards are only written as it's signed", keeps_cards(before, after))
    keep(
      edit tx,
      "a new link goes from a risk to a requirement, or from that to a test",
      new_links_fit(before, after),
    )
    keep(edit tx, "a linked item stays, and keeps its kind", keeps_linked_items(before, after))
    keep(edit tx, "a new review is of the current wording", new_reviews_are_current(before, after))
    keep(
      edit tx,
      "a new pass is of wording that the test had, and still has",
      new_passes_are_current(before, after),
    )
    keep(edit tx, "a new pass is on the current build", new_passes_name_the_build(before, after))

    // A proof can't follow how `stamp_changes` collects its ids, so this rule is only checked.
    is_stamped = after.stamps_every_change(before)
    tx.guard_rule("whatever changes is stamped with a new revision", is_stamped)

    if not tx.skips_proof {
      proved require if is_valid(before) { is_valid(after) }
      proved require if is_layered(before) { is_layered(after) }
      proved require if is_stamped { leads_to(before, after) }
    }
  }
}

// ## The store's rules

// The rule is checked on every change, and also has to be proved of every change.
inline fn keep(edit tx: saved_state.Tx, rule: Literal, holds: Bool) {
  kept = tx.keeps_rule(rule, holds)
  proved require kept
}

fn keeps_versions(before: State, after: State) -> Bool {
  after.versions.all_old_rows(before.versions, _ => false)
}

fn keeps_deletions(before: State, after: State) -> Bool {
  after.deletions.all_old_rows(before.deletions, _ => false)
}

fn keeps_releases(before: State, after: State) -> Bool {
  after.releases.all_old_rows(before.releases, _ => false)
}

fn keeps_cards(before: State, after: State) -> Bool {
  after.signed_cards.all_changes(before.signed_cards, ((name, _), _, _) => {
    after.releases.has(name) and not before.releases.has(name)
  })
}

fn new_links_fit(before: State, after: State) -> Bool {
  after.links.all_changes(before.links, ((upper, lower), old_link, _) => {
    old_link is not none
      or (after.items.get(upper) is some(a)
        and after.items.get(lower) is some(b)
        and can_link(a.kind, b.kind))
  })
}

fn keeps_linked_items(before: State, after: State) -> Bool {
  after.items.all_changes(before.items, (id, old_item, new_item) => {
    old_item is none or new_item?.kind == old_item?.kind or not after.has_any_link(id)
  })
}

fn new_reviews_are_current(before: State, after: State) -> Bool {
  after.links.all_changes(before.links, (ends, old_link, new_link) => {
    link = new_link else return true
    earlier = old_link?.reviews else []
    link.reviews.all(review => earlier.has(review) or after.has_wordings_of(ends, review))
  })
}

fn State.has_wordings_of(self, ends: (Id, Id), review: Review) -> Bool {
  @items.get(ends.0)?.fingerprint == review.upper
    and @items.get(ends.1)?.fingerprint == review.lower
}

fn new_passes_are_current(before: State, after: State) -> Bool {
  after.items.all_changes(before.items, (_, old_item, new_item) => {
    run = new_item?.last_run else return true
    :passed(seen) = run.outcome else return true
    run == old_item?.last_run or (seen == old_item?.fingerprint and seen == new_item?.fingerprint)
  })
}

fn new_passes_name_the_build(before: State, after: State) -> Bool {
  after.items.all_changes(before.items, (_, old_item, new_item) => {
    run = new_item?.last_run else return true
    run.outcome is :failed or run == old_item?.last_run or run.build == after.build?.name
  })
}

// `all_changes` can only compare a table with an earlier copy from the same change.
pub spec fn State.is_draft_of(self, before: State) -> Bool {
  @items.has_same_origin(before.items)
    and @links.has_same_origin(before.links)
    and @stamps.has_same_origin(before.stamps)
    and @releases.has_same_origin(before.releases)
    and @signed_cards.has_same_origin(before.signed_cards)
}

fn State.stamps_every_change(self, before: State) -> Bool {
  claim if result and @is_draft_of(before) { leads_to(before, self) }

  @revision >= before.revision
    and (@build == before.build or @revision > before.revision)
    and @items.all_changes(before.items, (id, _, _) => @stamps_anew(before, id))
    and @links.all_changes(before.links, (ends, _, _) => @stamps_anew(before, ends.0))
    and @stamps.all_changes(before.stamps, (id, _, _) => @stamps_anew(before, id))
}

fn State.stamps_anew(self, before: State, id: Id) -> Bool {
  @revision > before.revision and @stamps.get(id)?.revision == @revision
}

// ## Items

pub fn State.item(self, id: Id) -> Item { @items.get(id) else fail Refusal.no_such_item }

// Returns the item, provided that it still has the wording that the client saw.
fn State.item_as_seen(self, id: Id, seen: Fingerprint) -> Item {
  item = @item(id)
  if item.fingerprint != seen { fail Refusal.outdated }
  item
}

pub fn State.version(self, id: Id, fingerprint: Fingerprint) -> Version {
  @versions.get((id, fingerprint)) else panic("every wording that an item has had is kept")
}

// This is true of a removed item too, so that an id never comes to mean something else.
pub fn State.has_used(self, id: Id) -> Bool { @items.has(id) or @versions.count_under(id) > 0 }

pub fn State.add(edit self, kind: Kind, id: Id, wording: Wording, by: Signature) -> Fingerprint {
  if @has_used(id) { fail Refusal.id_taken }
  if @items.size() >= max_items { fail Refusal.full }
  fingerprint = @keep_version(id, wording, by)
  @items.insert(id, Item { kind, fingerprint })
  fingerprint
}

pub fn State.reword(
  edit self,
  id: Id,
  seen: Fingerprint,
  wording: Wording,
  by: Signature,
) -> Fingerprint {
  claim if succeeds {
    is_current(old self, id, seen) and wording_now(self, id) == wording
  }

  claim if fails { identical(self, old self) }

  // Restoring a wording is never refused, and no edit costs a link its reviews.
  claim if is_current(old self, id, seen)
      and wording_of(old self, id, fingerprint_of(wording)) == wording {
    succeeds
  }

  claim identical(@links, old @links)
  claim every other: Id { other == id or @items.row(other) == (old @items).row(other) }

  item = @item_as_seen(id, seen)
  fingerprint = @keep_version(id, wording, by)
  @items.put(id, Item { ..item, fingerprint })
  fingerprint
}

pub fn State.remove(edit self, id: Id, seen: Fingerprint, by: Signature) {
  claim if is_layered(old self) { is_layered(self) }

  _ = @item_as_seen(id, seen)
  if @has_any_link(id) { fail Refusal.still_linked }
  @items.remove(id)
  @record_deletion(id, Deletion { what: :item(id), by })
}

pub fn State.record_run(edit self, id: Id, outcome: Outcome, build: Id?, reporter: Signature) {
  claim @items.differs_only_at(old @items, id)

  item = @item(id)
  if item.kind is not :test { fail Refusal.wrong_kind }
  if outcome is :passed(seen) {
    if seen != item.fingerprint { fail Refusal.outdated }
    if build != @build?.name { fail Refusal.wrong_build }
  }

  @items.put(id, Item { ..item, last_run: Run { outcome, reporter, build } })
}

// Saves the wording unless the item has had it before, and returns its fingerprint.
fn State.keep_version(edit self, id: Id, wording: Wording, author: Signature) -> Fingerprint {
  fingerprint = fingerprint_of(wording)
  if @versions.get((id, fingerprint)) is some(earlier) {
    // A fingerprint is short enough that someone could craft two wordings that share one.
    if earlier.wording != wording { fail Refusal.fingerprint_clash }
    return fingerprint
  }

  count = @versions.count_under(id)
  if count >= max_versions_per_item { fail Refusal.full }
  @versions.insert((id, fingerprint), Version { wording, number: count + 1, author })
  fingerprint
}

fn State.record_deletion(edit self, id: Id, deletion: Deletion) {
  @deletions.insert((id, @deletions.count_under(id)), deletion)
}

// ## Links

// Returns the ids of what this item is linked to, in order.
pub fn State.below(self, id: Id) -> List<Id> {
  claim every lower: Id { result.has(lower) == is_linked(self, id, lower) }

  @links.all().under(id).keys().map(ends => ends.1)
}

// Returns the ids of what is linked to this item.
pub fn State.above(self, id: Id) -> List<Id> {
  claim every upper: Id { result.has(upper) == is_linked(self, upper, id) }

  @links.all_with_key(it => it.lower, id).keys().map(ends => ends.0)
}

// Links from above count, as well as those that go down.
fn State.has_any_link(self, id: Id) -> Bool {
  claim every other: Id {
    if is_linked(self, id, other) or is_linked(self, other, id) { result }
  }

  @links.count_under(id) > 0 or @links.count_by(it => it.lower, id) > 0
}

pub fn State.link(edit self, upper: Id, lower: Id) {
  claim if is_layered(old self) { is_layered(self) }

  if not can_link(@item(upper).kind, @item(lower).kind) { fail Refusal.wrong_kind }
  if @links.has((upper, lower)) { fail Refusal.already_linked }
  if @links.size() >= max_links { fail Refusal.full }
  @links.insert((upper, lower), Link {})
}

pub fn State.unlink(edit self, upper: Id, lower: Id, by: Signature) {
  if not @links.has((upper, lower)) { fail Refusal.no_such_link }
  @links.remove((upper, lower))
  deletion = Deletion { what: :link(upper, lower), by }
  @record_deletion(upper, deletion)
  @record_deletion(lower, deletion)
}

pub fn State.confirm(
  edit self,
  upper: Id,
  upper_seen: Fingerprint,
  lower: Id,
  lower_seen: Fingerprint,
  reviewer: Signature,
) {
  spec saw_current =
    is_current(old self, upper, upper_seen) and is_current(old self, lower, lower_seen)
  claim if not saw_current { fails }
  claim if saw_current
      and (old @links).row((upper, lower)) is some(found)
      and found.reviews.size < 1_000 {
    succeeds
  }

  claim if succeeds { is_confirmed(self, upper, lower) } else { identical(self, old self) }
  claim @links.differs_only_at(old @links, (upper, lower)) and identical(@items, old @items)

  var link = @links.get((upper, lower)) else fail Refusal.no_such_link
  _ = @item_as_seen(upper, upper_seen)
  _ = @item_as_seen(lower, lower_seen)
  if link.review_of(upper_seen, lower_seen) is not none { return }
  if link.reviews.size >= max_reviews_per_link { fail Refusal.full }
  link.reviews.push(Review { upper: upper_seen, lower: lower_seen, reviewer })
  @links.put((upper, lower), link)
}

// ## Builds

pub fn State.switch_build(edit self, name: Id, by: Signature) {
  if @build?.name != name { @build = Build { name, by } }
}

// ## Releases

pub fn State.add_release(edit self, name: Id, release: Release) {
  proved require is_fully_covered(self), release.revision == @revision, release.build == @build

  @releases.insert(name, release)
}

pub fn State.add_signed_card(edit self, name: Id, id: Id, take card: SignedCard) {
  @signed_cards.insert((name, id), card)
}

// ## Revisions

pub fn State.stamp_changes(edit self, before: State) {
  claim identical(@items, old @items) and identical(@links, old @links)
  claim identical(@versions, old @versions) and identical(@deletions, old @deletions)
  claim @build == old @build and identical(@releases, old @releases)
  claim identical(@signed_cards, old @signed_cards)
  claim @is_draft_of(old self)

  var changed = List<Id>()
  _ = @items.all_changes(before.items, (id, _, _) => {
    changed.push(id)
    true
  })

  _ = @links.all_changes(before.links, ((upper, _), _, _) => {
    changed.push(upper)
    true
  })

  if changed.is_empty() and @build == before.build { return }

  @revision += 1
  for id in changed { @stamps.put(id, Stamp { revision: @revision }) }
}

pub fn State.changed_since(self, revision: Int) -> List<Id> {
  claim every id: Id { result.has(id) == is_stamped_after(self, id, revision) }

  @stamps.all_by(it => it.revision).after(revision).keys()
}
