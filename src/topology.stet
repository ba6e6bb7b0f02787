// The routers of a simulated network, by name, and the links between them.
import ./router { Link }
import ./routes { RouterId }
import ./safety { LinkCost }

pub type Topology {
  pub readonly names: List<Text> = [],        // By router.
  pub readonly links: List<List<Link>> = [],  // By router. Each link is listed at both of its ends.
  ids: Map<Text, RouterId> = Map(),
}

pub fn Topology.new() -> Topology { Topology {} }

pub fn Topology.routers(self) -> List<RouterId> { List.filled_by(@names.size, id => RouterId(id)) }

pub fn Topology.find(self, name: Str) -> RouterId? { @ids.get(name) }

pub fn Topology.are_linked(self, a: RouterId, b: RouterId) -> Bool {
  @links[a].any(link => link.neighbor == b)
}

// Lists each link once.
pub fn Topology.linked_pairs(self) -> List<(RouterId, RouterId)> {
  var pairs = List<(RouterId, RouterId)>()
  for id, links in @links {
    for link in links {
      if id < link.neighbor { pairs.push((id, link.neighbor)) }
    }
  }

  pairs
}

// Returns the router with this name, which is added if it's new.
pub fn Topology.router(edit self, name: Str) -> RouterId {
  if @find(name) is some(id) { return id }
  id = @names.size
  @ids[name] = id
  @names.push(name)
  @links.push([])
  id
}

pub fn Topology.link(edit self, a: RouterId, b: RouterId, cost: LinkCost) {
  require a != b and not @are_linked(a, b)

  @links[a].push(Link { neighbor: b, cost })
  @links[b].push(Link { neighbor: a, cost })
}
