// A strip of film, and the edits that can be made to one. The cut is a strip, and so is each piece
// of footage that the editor names.
import ./film { Beat }
import ./footage { BeatId }

pub type Strip { pub readonly ids: List<BeatId> = [] }
  // There's one print, so no beat appears twice.
  claim every id in @ids { @ids.count(other => other == id) == 1 }

pub type Spot = first | last | before(Strip) | after(Strip)

// The edit depends on footage that isn't in the strip.
pub data NotInStrip {}

pub fn Strip.new() -> Strip {
  claim result.ids == []

  Strip {}
}

// Adds a beat at the end, or returns false if the strip has it already.
pub fn Strip.push(edit self, id: BeatId) -> Bool {
  if @ids.has(id) { return false }
  @ids.push(id)
  true
}

// Splices `piece` in at `spot`, first lifting out any of it that's already here.
pub fn Strip.splice(edit self, piece: Strip, spot: Spot) {
  rest = @ids.filter(id => not piece.ids.has(id))
  at = position(rest, spot) else fail NotInStrip {}
  @ids = rest[..at] + piece.ids + rest[at..]
}

fn position(ids: [BeatId], spot: Spot) -> Int? {
  match spot {
    :first => 0
    :last => ids.size
    :before(anchor) => ids.find_where(id => anchor.ids.has(id))
    :after(anchor) => (try ids.find_last_where(id => anchor.ids.has(id))) + 1
  }
}

// Removes whatever part of `piece` is here.
pub fn Strip.remove(edit self, piece: Strip) {
  if not piece.ids.any(id => @ids.has(id)) { fail NotInStrip {} }
  @ids.retain(id => not piece.ids.has(id))
}

// Of the shots that `piece` comes from, keeps only its beats.
pub fn Strip.trim_to(edit self, piece: Strip) {
  if not piece.ids.all(id => @ids.has(id)) { fail NotInStrip {} }
  @ids.retain(id => piece.ids.has(id) or not piece.has_shot_of(id))
}

fn Strip.has_shot_of(self, id: BeatId) -> Bool {
  @ids.any(own => footage.entries[own].shot == footage.entries[id].shot)
}

// What appears on the screen when the strip is run.
pub fn Strip.project(self) -> List<Beat> {
  claim result.size == @ids.size
  claim every at, id in @ids { result[at] == footage.entries[id].beat }

  @ids.map(id => footage.entries[id].beat)
}
