// A strip of film, and the edits that can be made to one. The cut is a strip, and so is each piece
// of footage that the editor names.
import ./audience/film { Beat }
import ./footage { BeatId }

pub type Strip { pub readonly ids: List<BeatId> = [] }
  // There's one print, so no beat appears twice.
  claim every at, id in @ids {
    every earlier in 0..at { @ids[earlier] != id }
  }

pub type Spot = first | last | before(Strip) | after(Strip)

// Why an edit can't be made.
pub type Refusal =
  | none_here     // The strip has none of the piece to move or remove.
  | not_all_here  // A trim would keep a beat that the strip doesn't have.
  | no_anchor     // Once the piece is lifted out, there's nothing left to splice it next to.

pub fn Strip.new() -> Strip {
  claim result.ids == []

  Strip {}
}

// Adds a beat at the end, or returns false if the strip has it already.
pub fn Strip.push(edit self, id: BeatId) -> Bool {
  if @ids.has(id) { return false }
  @ids.push(id)
  true
}

fn Strip.has_any_of(self, piece: Strip) -> Bool { piece.ids.any(id => @ids.has(id)) }

// Splices `piece` in at `spot`, first lifting out any of it that's already here.
pub fn Strip.splice(edit self, piece: Strip, spot: Spot) {
  spec others = (old @ids).filter(id => not piece.ids.has(id))
  claim fails
    == (spot is :before(anchor) | :after(anchor) and not others.any(id => anchor.ids.has(id)))
  claim if fails { @ids == old @ids }
  claim if succeeds {
    any gap in 0..=others.size {
      is_at(spot, others, gap) and @ids == others[..gap] + piece.ids + others[gap..]
    }
  }

  claim @ids.filter(id => not piece.ids.has(id)) == others

  rest = @ids.filter(id => not piece.ids.has(id))
  at = position(rest, spot) else fail Refusal.no_anchor
  @ids = rest[..at] + piece.ids + rest[at..]
  prove rest[..at].filter(id => not piece.ids.has(id)) == rest[..at]
  prove rest[at..].filter(id => not piece.ids.has(id)) == rest[at..]
  prove piece.ids.filter(id => not piece.ids.has(id)) == []
}

// Whether the gap before `ids[gap]` is the spot: next to the anchor, with all of it on one side.
spec fn is_at(spot: Spot, ids: [BeatId], gap: Int) -> Bool {
  match spot {
    :first => gap == 0
    :last => gap == ids.size
    :before(anchor) => 0 <= gap < ids.size
      and anchor.ids.has(ids[gap])
      and every at in 0..gap { not anchor.ids.has(ids[at]) }
    :after(anchor) => 0 < gap <= ids.size
      and anchor.ids.has(ids[gap - 1])
      and every at in gap..ids.size { not anchor.ids.has(ids[at]) }
  }
}

fn position(ids: [BeatId], spot: Spot) -> Int? {
  match spot {
    :first => 0
    :last => ids.size
    :before(anchor) => ids.find_where(id => anchor.ids.has(id))
    :after(anchor) => (try ids.find_last_where(id => anchor.ids.has(id))) + 1
  }
}

// Moves whatever part of `piece` is here to `spot`, in the piece's order.
pub fn Strip.move(edit self, piece: Strip, spot: Spot) {
  claim every id: BeatId { @ids.has(id) == (old @ids).has(id) }
  claim @ids.filter(id => not piece.ids.has(id)) == (old @ids).filter(id => not piece.ids.has(id))

  if not @has_any_of(piece) { fail Refusal.none_here }
  present = Strip { ids: piece.ids.filter(id => @ids.has(id)) }
  proof filter_same(@ids, id => not present.ids.has(id), id => not piece.ids.has(id))
  @splice(present, spot)
  proof filter_same(@ids, id => not present.ids.has(id), id => not piece.ids.has(id))
}

// Removes whatever part of `piece` is here.
pub fn Strip.remove(edit self, piece: Strip) {
  claim fails == not piece.ids.any(id => (old @ids).has(id))
  claim @ids == if fails { old @ids } else { (old @ids).filter(id => not piece.ids.has(id)) }

  if not @has_any_of(piece) { fail Refusal.none_here }
  @ids.retain(id => not piece.ids.has(id))
}

// Of the shots that `piece` comes from, keeps only its beats.
pub fn Strip.trim_to(edit self, piece: Strip) {
  claim succeeds == piece.ids.all(id => (old @ids).has(id))
  claim if fails { @ids == old @ids }
  claim if succeeds { @ids == (old @ids).filter(id => survives_trim(id, piece)) }

  if not piece.ids.all(id => @ids.has(id)) { fail Refusal.not_all_here }
  @ids.retain(id => piece.ids.has(id) or not piece.has_shot_of(id))
}

pub spec fn survives_trim(id: BeatId, piece: Strip) -> Bool {
  piece.ids.has(id)
    or every kept in piece.ids { footage.entries[kept].shot != footage.entries[id].shot }
}

fn Strip.has_shot_of(self, id: BeatId) -> Bool {
  @ids.any(own => footage.entries[own].shot == footage.entries[id].shot)
}

// What appears on the screen when the strip is run.
pub fn Strip.project(self) -> List<Beat> {
  claim result.size == @ids.size
  claim every at, id in @ids { result[at] == footage.entries[id].beat }

  @ids.map(id => footage.entries[id].beat)
}
