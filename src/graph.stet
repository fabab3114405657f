// Which factors are linked. Two factors are neighbors if they're in some table together.
import ./outline { Outline }

pub type Graph { pub readonly state_counts: List<F64>, pub readonly neighbors: List<Set<Size>> }
  claim @neighbors.size == @state_counts.size
  claim every around in @neighbors {
    every other in around { other < @state_counts.size }
  }

pub fn Graph.factor_count(self) -> Size { @state_counts.size }

pub fn Graph.of(outline: Outline) -> Graph {
  claim never panics
  claim result.factor_count() == outline.factor_count()

  var graph = Graph {
    state_counts: outline.state_counts,
    neighbors: outline.state_counts.map(_ => Set<Size>()),
  }

  for factor, own in outline.causes {
    for (a, b) in graph.missing_links(own + [factor]) { graph.link(a, b) }
  }

  graph
}

fn Graph.link(edit self, a: Size, b: Size) {
  proved require a < @factor_count(), b < @factor_count()
  claim @factor_count() == (old self).factor_count()

  @neighbors[a].add(b)
  @neighbors[b].add(a)
}

pub fn Graph.missing_links(self, group: [Size]) -> List<(Size, Size)> {
  proved require every factor in group { factor < @factor_count() }
  claim never panics
  claim every link in result { link.0 < @factor_count() and link.1 < @factor_count() }

  var links = List<(Size, Size)>()
  for at, a in group {
    for b in group[..at] {
      if not @neighbors[a].has(b) { links.push((a, b)) }
    }
  }

  links
}

pub fn Graph.table_size(self, factor: Size) -> F64 {
  var size = @state_counts[factor]
  for neighbor in @neighbors[factor] { size *= @state_counts[neighbor] }
  size
}

// Takes the factor out, and links its neighbors to each other. Returns the factors whose neighbors,
// or the links among them, may have changed.
pub fn Graph.eliminate(edit self, factor: Size) -> Set<Size> {
  proved require factor < @factor_count()
  claim never panics
  claim @factor_count() == (old self).factor_count()
  claim every changed in result { changed < @factor_count() }

  around = replace(edit @neighbors[factor], Set()).into_list()
  for neighbor in around { @neighbors[neighbor].swap_remove(factor) }
  var changed = Set.of(around)
  for (a, b) in @missing_links(around) {
    @link(a, b)
    changed.add_all(@neighbors[a].intersection(@neighbors[b]))
  }

  changed
}
