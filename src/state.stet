// The saved data, and the only functions that can change it.
import server/saved_state
import server/store
import ./refusal { Refusal }
import ./words { Fingerprint, Id, Wording, fingerprint_of }

const max_items = 20_000

pub type Kind = risk | requirement | test

pub data Item { kind: Kind, fingerprint: Fingerprint, wording: Wording }

pub type State { pub readonly items: store.Table<Id, Item> = store.Table() }

pub State is store.Tables

pub State is saved_state.Stored {
  fn rules(_before: State, _after: State, edit _tx: saved_state.Tx) {}
}

pub const database = saved_state.Database<State>.new()

pub fn State.new() -> State { State {} }

pub fn State.item(self, id: Id) -> Item { @items.get(id) else fail Refusal.no_such_item }

pub fn State.add(edit self, kind: Kind, id: Id, wording: Wording) -> Fingerprint {
  if @items.has(id) { fail Refusal.id_taken }
  if @items.size() >= max_items { fail Refusal.full }
  fingerprint = fingerprint_of(wording)
  @items.insert(id, Item { kind, fingerprint, wording })
  fingerprint
}
