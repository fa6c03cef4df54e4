// A draft's changes to the pictures. Beside the changes themselves, it knows which are the draft's
// own orders, since REFIT puts those back last (rule 14).
//
// `current` is always what's left of the committed plan now.
import ./changes { Changes }
import ./history
import ./plan { Picture, Plan, are_one_sale, is_move, with_due }
import ./refit { Move }
import ./refusal { Refusal }
import ./spans { Span }
import ./units { Name, Second }

pub type PictureChanges {
  pub readonly changes: Changes<Picture> = Changes.new(),

  // The names under which the draft has a picture of its own ordering, and not a committed one.
  pub readonly ordered: Set<Name> = Set(),
}

pub fn PictureChanges.new() -> PictureChanges { PictureChanges {} }

// Adds a picture that has been placed in the draft's proposal, under a name that's free there.
pub fn PictureChanges.order(edit self, proposal: Plan, picture: Span<Picture>) {
  if @changes.get(proposal.pictures, picture.name) is not none {
    panic("the proposal has all of the draft's pictures")
  }

  @changes.put(proposal.pictures, picture)
  @ordered.add(picture.name)
}

pub fn PictureChanges.drop(edit self, current: Plan, name: Name, seller: Name) {
  picture = @changes.get(current.pictures, name) else fail Refusal.missing(name)
  if picture.what.seller != seller { fail Refusal.not_yours(name) }
  if history.has_begun(current, picture) { fail Refusal.past(name) }
  @changes.remove(current.pictures, name)
  @ordered.swap_remove(name)
}

pub fn PictureChanges.undo(edit self, name: Name) {
  @changes.undo(name)
  @ordered.swap_remove(name)
}

pub fn PictureChanges.make_move(edit self, current: Plan, move: Move) {
  require @changes.get(current.pictures, move.from.name) == move.from
  proved require is_move(move.from, move.to)

  @changes.put(current.pictures, move.to)
}

// The plan isn't checked, since this may be the cure for its fault.
pub fn PictureChanges.set_due(edit self, current: Plan, name: Name, due: Second, seller: Name) {
  picture = @changes.get(current.pictures, name) else fail Refusal.missing(name)
  if @has_outlasted(current, picture) { fail Refusal.missing(name) }
  if picture.what.seller != seller { fail Refusal.not_yours(name) }
  @changes.put(current.pictures, with_due(picture, due))
}

// A draft still holds its version of a committed picture after that has arrived or been removed.
fn PictureChanges.has_outlasted(self, current: Plan, picture: Span<Picture>) -> Bool {
  sold = @changes.first_seen(picture.name) else return false
  are_one_sale(sold, picture)
    and not current.pictures.any(it => it.name == sold.name and are_one_sale(it, sold))
}
