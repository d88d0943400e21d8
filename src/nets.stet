// Works out what's connected to what.
import graph { UnionFind }
import ./geometry { Point }

// Something that can be connected: a point, or the name that matching labels share.
pub type Node = point(Point) | name(Text)

// A wire links its two ends, and a label links its point to its name.
pub data Link { a: Node, b: Node }

// Whether a chain of these links leads from one node to the other. It either does without the last
// link, or else it goes through that link, in one direction or the other.
pub spec fn has_chain(links: [Link], from: Node, to: Node) -> Bool {
  last = links.last() else return from == to
  rest = links[..links.size - 1]
  has_chain(rest, from, to)
    or (has_chain(rest, from, last.a) and has_chain(rest, last.b, to))
    or (has_chain(rest, from, last.b) and has_chain(rest, last.a, to))
}

// Stands for a set of connected nodes. A node that no link touches is in a net by itself.
pub type Net = linked(Int) | alone(Node)

// `roots` has an item for each id, and those of connected nodes are equal.
pub type Nets { ids: Map<Node, Size>, roots: List<Size> }
  claim every _, id in @ids { id < @roots.size }

pub fn Nets.at(self, node: Node) -> Net {
  claim never panics

  if @ids.get(node) is some(id) { :linked(@roots[id]) } else { :alone(node) }
}

pub fn Nets.at_point(self, point: Point) -> Net { @at(:point(point)) }

pub fn Nets.of(links: [Link]) -> Nets {
  claim every a: Node {
    every b: Node { (result.at(a) == result.at(b)) == has_chain(links, a, b) }
  }

  ids = number_nodes(links)
  var sets = UnionFind.new()
  for done, link in links {
    invariant every a: Node {
      every b: Node {
        is_in_one_set(ids, sets, a, b) == has_chain(links[..done], a, b)
      }
    }

    _ = sets.union(ids[link.a], ids[link.b])
  }

  Nets { roots: sets.labels(ids.size), ids }
}

spec fn is_in_one_set(ids: Map<Node, Size>, sets: UnionFind, a: Node, b: Node) -> Bool {
  a == b
    or (ids.has(a) and ids.has(b) and sets.smallest_in_set(ids[a]) == sets.smallest_in_set(ids[b]))
}

// Gives each node that a link touches a number of its own, counting from 0.
fn number_nodes(links: [Link]) -> Map<Node, Size> {
  claim every link in links { result.has(link.a) and result.has(link.b) }
  claim every _, id in result { id < result.size }
  claim every a, a_id in result {
    every b, b_id in result { a == b or a_id != b_id }
  }

  var ids = Map<Node, Size>()
  for link in links {
    if not ids.has(link.a) { ids[link.a] = ids.size }
    if not ids.has(link.b) { ids[link.b] = ids.size }
  }

  ids
}

// If no link leads out of a set of nodes, then nothing in it is connected to anything outside it.
pub proof fn chains_stay_inside(links: [Link], inside: Set<Node>, from: Node, to: Node) {
  require every link in links { inside.has(link.a) == inside.has(link.b) }

  claim if has_chain(links, from, to) { inside.has(from) == inside.has(to) }
}

pub proof fn a_node_reaches_itself(links: [Link], node: Node) { claim has_chain(links, node, node) }

pub proof fn a_link_is_a_chain(links: [Link], link: Link) {
  require links.has(link)

  claim has_chain(links, link.a, link.b) and has_chain(links, link.b, link.a)

  rest = links[..links.size - 1]
  a_node_reaches_itself(rest, link.a)
  a_node_reaches_itself(rest, link.b)
  if rest.has(link) { a_link_is_a_chain(rest, link) }
}

pub proof fn chains_reverse(links: [Link], from: Node, to: Node) {
  claim has_chain(links, from, to) == has_chain(links, to, from)
}

pub proof fn chains_join(links: [Link], from: Node, through: Node, to: Node) {
  claim if has_chain(links, from, through) and has_chain(links, through, to) {
    has_chain(links, from, to)
  }
}

pub proof fn no_chain_without_a_link(links: [Link], from: Node, to: Node) {
  require every link in links { link.a != from and link.b != from }

  claim has_chain(links, from, to) == (from == to)
}
