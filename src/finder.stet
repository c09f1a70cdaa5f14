// Finds the first association that has a given relation to another, on the same service.
import ./extent_tree { Entry, Tree }
import ./layers { Layer }
import ./spans { Relation }

// Both are placed on one service, and the relation holds.
pub spec fn relates(other: Layer, relation: Relation, one: Layer) -> Bool {
  other.service == one.service
    and other.extent() is some(theirs)
    and one.extent() is some(own)
    and relation.holds(theirs, own)
}

// The entry is that of a placed association on this service.
spec fn is_entry(entry: Entry, service: Text, layers: [Layer]) -> Bool {
  entry.at < layers.size
    and layers[entry.at].service == service
    and layers[entry.at].extent() == entry.extent
}

pub type Finder { pub readonly layers: [Layer], by_service: Map<Text, Tree> }
  claim every service: Text, entry: Entry {
    (@by_service.get(service) is some(tree) and tree.entries().has(entry))
      == is_entry(entry, service, @layers)
  }

pub fn Finder.of(layers: [Layer]) -> Finder {
  claim result.layers == layers

  var groups = Map<Text, List<Entry>>()
  for at, layer in layers {
    invariant every service: Text, entry: Entry {
      (groups.get(service) is some(group) and group.has(entry))
        == is_entry(entry, service, layers[..at])
    }

    if layer.extent() is some(extent) {
      groups.get_or_insert(layer.service, []).push(Entry { at, extent })
    }
  }

  var by_service = Map<Text, Tree>()
  for service, group in groups {
    invariant every done: Text, entry: Entry {
      (by_service.get(done) is some(tree) and tree.entries().has(entry))
        == (not _rest.has(done) and is_entry(entry, done, layers))
    }

    by_service[service] = Tree.of(group)
  }

  Finder { layers, by_service }
}

// Returns the first of the layers before `limit` that has this relation to `one`.
pub fn Finder.first(self, relation: Relation, one: Layer, limit: Size) -> read Layer? {
  from self
  proved require limit <= @layers.size
  claim result == @layers[..limit].first_where(other => relates(other, relation, one))

  own = try one.extent()
  prove every at, other in @layers {
    if other.service == one.service and other.extent() is some(extent) {
      @by_service.get(one.service) is some(all) and all.entries().has(Entry { at, extent })
    }
  } by {
    if other.extent() is some(extent) { prove is_entry(Entry { at, extent }, one.service, @layers) }
  }

  tree = try @by_service.get(one.service)
  first = tree.first(relation, own, limit)
  if first < limit { @layers[first] } else { none }
}
