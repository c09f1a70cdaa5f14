// Finds the first association that has a given relation to another, on the same service.
import ./levels { Layer }
import ./spans { Extent, Relation }

// Both are placed on one service, and the relation holds.
pub spec fn relates(other: Layer, relation: Relation, one: Layer) -> Bool {
  other.service == one.service
    and other.extent() is some(theirs)
    and one.extent() is some(own)
    and relation.holds(theirs, own)
}

// A placed association, and its position among the layers.
data Entry { at: Size, extent: Extent }

pub type Finder { pub readonly layers: [Layer], by_service: Map<Text, List<Entry>> }

pub fn Finder.of(layers: [Layer]) -> Finder {
  var by_service = Map<Text, List<Entry>>()
  for at, layer in layers {
    if layer.extent() is some(extent) {
      by_service.get_or_insert(layer.service, []).push(Entry { at, extent })
    }
  }

  Finder { layers, by_service }
}

// Returns a position among the layers.
pub fn Finder.first(self, relation: Relation, one: Layer) -> Size? {
  claim result == @layers.find_where(other => relates(other, relation, one))

  own = try one.extent()
  entries = try @by_service.get(one.service)
  entries.first_where(entry => relation.holds(entry.extent, own))?.at
}
