// The coinages that were put aside when another took their place.
import json { Json }
import ./draft { Draft }

const room = 20

// The latest comes first.
pub type Shelf { pub readonly drafts: List<Draft> = [] }
pub Shelf is Json

pub fn Shelf.empty() -> Shelf { Shelf {} }

pub fn Shelf.put(edit self, draft: Draft) {
  claim 1 <= @drafts.size <= 20 and @drafts[0] == draft

  // Only the oldest coinage on a full shelf is ever pushed off.
  claim every place, earlier in old @drafts { place >= 19 or @drafts.has(earlier) }

  if @drafts.find(draft) is some(place) { _ = @drafts.remove(place) }
  @drafts.insert(0, draft)
  @drafts.truncate(room)
}
