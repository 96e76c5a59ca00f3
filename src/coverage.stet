// Works out which links are confirmed. No verdict is saved, so none can be left over from before an
// edit.
import ./state { Item, Review, State }
import ./words { Id }

// A suspect link has been confirmed, but not with the wording that it has now. It holds its latest
// review.
pub type LinkStatus = unreviewed | suspect(Review) | confirmed(Review)

pub fn link_status(state: State, upper: Id, lower: Id) -> LinkStatus {
  link = state.links.get((upper, lower)) else panic("the caller found this link")
  review =
    link.review_of(linked_item(state, upper).fingerprint, linked_item(state, lower).fingerprint)
  if review is some(current) { return :confirmed(current) }
  :suspect(link.reviews.last() else return :unreviewed)
}

fn linked_item(state: State, id: Id) -> Item {
  state.items.get(id) else panic("an item can't be removed while it's linked")
}
