// An index of what each `inside` in the folder refers to. The rules themselves are in inside.stet.
import ./domains { Domain }
import ./extent_tree { Entry, Tree }
import ./layers { Layer, layers_of }
import ./placing { Route }
import ./spans { Extent }

// By the domain's name and then the service.
pub type Outers = Map<Text, Map<Str, Outer>>

// The associations that a domain has on one service. If two domains have the same name, which is an
// error of its own, it has those of both.
pub type Outer {
  pub readonly lowest: read Layer,  // the first with the lowest level
  count: Size,
  extents: Tree?,  // none if one isn't placed, or if nothing will search them
}

pub spec fn named_layers(domain: Text, service: Text, layers: [Layer]) -> [Layer] {
  layers.filter(layer => layer.domain == domain and layer.service == service)
}

pub spec fn lowest_of(own: [Layer]) -> Layer? {
  claim if result is some(kept) { own.has(kept) }
  claim every layer in own { result is some(kept) and kept.level <= layer.level }

  last = own.last() else return none
  if lowest_of(own[..own.size - 1]) is some(kept) and kept.level <= last.level {
    kept
  } else {
    last
  }
}

// They're all placed, and none covers this extent.
pub spec fn leave_out(own: [Layer], inner: Extent) -> Bool {
  every layer in own {
    layer.extent() is some(extent) and not extent.span.covers(inner.span)
  }
}

// For each `inside`, the index answers as a look through all the layers would.
pub spec fn are_outers(outers: Outers, layers: [Layer]) -> Bool {
  every inner in layers {
    if inner.inside is some(domain) {
      own = named_layers(domain, inner.service, layers)
      stands_for(outers.get(domain)?.get(inner.service), own, inner.placement is :placed(_))
    }
  }
}

spec fn stands_for(found: Outer?, own: [Layer], is_searched: Bool) -> Bool {
  outer = found else return own.is_empty()
  lowest_of(own) == outer.lowest
    and if is_searched {
      every inner: Extent { outer.leaves_out(inner) == leave_out(own, inner) }
    }
}

pub fn find_outers(layers: [Layer], domains: [Domain], routes: [Route]) -> Outers {
  from layers
  proved require layers == layers_of(domains, routes)
  claim are_outers(result, layers)

  // Trees take time to build, and only a placed association is ever looked up in one.
  needs_trees = layers.any(layer => layer.inside is not none and layer.placement is :placed(_))
  by_domain = group_named_layers(layers, domains, routes).into_list()
  spec named = by_domain
  var outers = Map<Text, Map<Str, Outer>>()
  for at, (domain, groups) in take by_domain {
    invariant every entry in named[..at] {
      every service: Text {
        stands_for(
          outers.get(entry.0)?.get(service),
          named_layers(entry.0, service, layers),
          needs_trees,
        )
      }
    }

    outers[domain] = outers_of(groups, needs_trees)
  }

  outers
}

// One domain's layers, by service.
type Groups = Map<Str, List<read Layer>>

spec fn are_groups(groups: Groups, domain: Text, layers: [Layer]) -> Bool {
  every service: Text {
    own = named_layers(domain, service, layers)
    if groups.get(service) is some(group) {
      group == own and not own.is_empty()
    } else {
      own.is_empty()
    }
  }
}

// Groups the layers by domain and service, and leaves out the domains that no `inside` names.
fn group_named_layers(layers: [Layer], domains: [Domain], routes: [Route]) -> Map<Text, Groups> {
  from layers
  proved require layers == layers_of(domains, routes)
  claim every layer in layers {
    if layer.inside is some(name) { result.has(name) }
  }

  claim every name, groups in result { are_groups(groups, name, layers) }

  var by_domain = Map<Text, Groups>()
  for layer in layers {
    if layer.inside is some(name) and not by_domain.has(name) { by_domain[name] = Map() }
  }

  // This goes by domain and not by layer, so that a long name is hashed only once.
  var start = 0
  for at, domain in domains {
    invariant start == layers_of(domains[..at], routes).size and start <= layers.size

    invariant every name, groups in by_domain { are_groups(groups, name, layers[..start]) }

    proof { own_layers_follow(domains, at, routes) }
    end = start + domain.associations.size
    if edit by_domain.get(domain.name) is some(groups) {
      groups.reserve(end - start)
      for position in start..end {
        invariant are_groups(groups, domain.name, layers[..position])

        groups.get_or_insert(layers[position].service, []).push(layers[position])
      }
    }

    start = end
  }

  by_domain
}

fn outers_of(take groups: Groups, needs_trees: Bool) -> Map<Str, Outer> {
  proved require every _, own in groups { not own.is_empty() }
  claim every service: Text {
    stands_for(result.get(service), (old groups).get(service) else [], needs_trees)
  }

  var outers = Map<Str, Outer>()
  outers.reserve(groups.size)
  for service, own in take groups { outers[service] = Outer.of(own, needs_trees) }
  outers
}

fn Outer.of(own: [read Layer], needs_tree: Bool) -> Outer {
  require not own.is_empty()
  claim stands_for(result, own, needs_tree)

  var lowest: read Layer = own[0]
  for at, layer in own {
    invariant lowest_of(own[..max(at, 1)]) == lowest

    if layer.level < lowest.level { lowest = layer }
  }

  extents = if needs_tree { tree_of(own) } else { none }
  prove if extents is some(tree) {
    every at, layer in own {
      layer.extent() is some(extent) and tree.entries().has(Entry { at, extent })
    }
  }

  Outer { lowest, count: own.size, extents }
}

fn tree_of(own: [read Layer]) -> Tree? {
  claim (result is none) == own.any(layer => layer.extent() is none)
  claim if result is some(tree) {
    every entry: Entry {
      tree.entries().has(entry) == (entry.at < own.size and own[entry.at].extent() == entry.extent)
    }
  }

  var entries = List<Entry>()
  for at, layer in own { entries.push(Entry { at, extent: try layer.extent() }) }
  Tree.of(entries)
}

// Whether they're all placed, and none covers this extent.
pub fn Outer.leaves_out(self, inner: Extent) -> Bool {
  @extents is some(tree) and tree.first(:covers, inner, @count) == @count
}

proof fn own_layers_follow(domains: [Domain], at: Int, routes: [Route]) {
  require 0 <= at < domains.size

  spec start = layers_of(domains[..at], routes).size
  spec end = start + domains[at].associations.size
  claim end == layers_of(domains[..at + 1], routes).size and end <= layers_of(domains, routes).size
  claim every position in start..end {
    layers_of(domains, routes)[position].domain == domains[at].name
  }

  if at < domains.size - 1 { own_layers_follow(domains[..domains.size - 1], at, routes) }
}
