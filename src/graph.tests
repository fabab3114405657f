// A graph of two-state factors, with just these links.
pub fn linked(count: Size, links: [(Size, Size)]) -> Graph {
  var graph = Graph { state_counts: List.filled(count, 2.0), neighbors: List.filled(count, Set()) }
  for (a, b) in links { graph.link(a, b) }
  graph
}
