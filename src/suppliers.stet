// Sorts suppliers into families: those that are related, directly or through others.
import graph { Graph }
import ./records { Relation }
import ./spelling { supplier_key }

pub type Suppliers {
  nodes: Map<Text, Int>,
  ties: Graph,
  relations: Map<(Int, Int), Relation>,
  // For each node, the key of one supplier that stands for its whole family.
  families: List<Text>,
}

pub fn Suppliers.new(rows: [Relation]) -> Suppliers {
  var nodes = Map<Text, Int>(), relations = Map<(Int, Int), Relation>()
  for row in rows {
    one = node_for(edit nodes, row.supplier)
    other = node_for(edit nodes, row.related_to)
    relations[(one, other)] = row
    relations[(other, one)] = row
  }

  ties = Graph.from_edges(nodes.size, relations.keys()) else panic("each tie joins two nodes")
  components = ties.connected_components()
  keys = nodes.keys()
  families = List.filled_by(keys.size, node => keys[components.root_of(node)])
  Suppliers { nodes, ties, relations, families }
}

fn node_for(edit nodes: Map<Text, Int>, supplier: Str) -> Int {
  next = nodes.size
  nodes.get_or_insert(supplier_key(supplier), next)
}

// Two suppliers have the same family exactly if they're the same or related.
pub fn Suppliers.family(self, supplier: Str) -> Text {
  own = supplier_key(supplier)
  if @nodes.get(own) is some(node) { @families[node] } else { own }
}

// The fewest relations that lead from one supplier to another of its family.
pub fn Suppliers.path(self, from: Str, to: Str) -> List<Relation> {
  if supplier_key(from) == supplier_key(to) { return [] }
  goal = @nodes[supplier_key(to)]
  steps = @ties.shortest_path(@nodes[supplier_key(from)], node => node == goal)
    else panic("the suppliers are of one family")
  List.filled_by(steps.size - 1, at => @relations[(steps[at], steps[at + 1])])
}
