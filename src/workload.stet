// Counts how much compiling in some order will make, from the shapes of the tables alone.
import ./outline { Outline }

// A table's factors. Each is known by the turn on which it's eliminated, and has a count of states.
type Shape = Map<Size, F64>

// Counts the entries of the network's tables, of their products and of their sums. The compiler
// writes at most one step for each. It's a float since a bad order's count can outgrow any Int.
pub fn count_entries(outline: Outline, order: [Size]) -> F64 {
  proved require every factor in order { factor < outline.factor_count() }
  claim never panics

  Outline { state_counts, causes } = outline

  // The target isn't in the order, and its tables are multiplied on a last turn of their own.
  last_turn = order.size
  var turns = List<Size>.filled(state_counts.size, last_turn)
  for turn, factor in order { turns[factor] = turn }

  // Each table waits for the first of its factors' turns.
  var waiting = Map<Size, List<Shape>>(), entries = 0.0
  for factor, own in causes {
    inputs = Map.of_pairs([(turns[factor], state_counts[factor])])
    var weights = copy inputs
    for cause in own { weights[turns[cause]] = state_counts[cause] }
    for shape in [weights, inputs] {
      entries += size_of(shape)
      waiting.get_or_insert(shape.keys().min() else last_turn, []).push(shape)
    }
  }

  for turn in 0..=last_turn {
    var (product, made) = multiply(waiting.swap_remove(turn) else [])
    entries += made

    // A hopeless order's shapes have thousands of factors, and would be slow to finish counting.
    if entries == F64.infinity() { break }
    if turn < last_turn {
      entries += size_of(product)  // Each of them is added to the sum.
      product.swap_remove(turn)
      waiting.get_or_insert(product.keys().min() else last_turn, []).push(product)
    }
  }

  entries
}

// Takes the smallest first, as the compiler does, and counts the entries of each product. It stops
// short if that count is infinite.
fn multiply(shapes: [Shape]) -> (Shape, F64) {
  var product = Shape(), entries = 0.0
  for at, shape in shapes.sorted_by(size_of) {
    for turn, state_count in shape { product[turn] = state_count }
    if at > 0 { entries += size_of(product) }
    if entries == F64.infinity() { break }
  }

  (product, entries)
}

fn size_of(shape: Shape) -> F64 {
  var size = 1.0
  for _, state_count in shape { size *= state_count }
  size
}
