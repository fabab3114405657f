// A Bayesian network, and the question that's asked of it.
import ./factors { Factor, have_distinct_names }
import ./tables { Row, Table }

// Each factor has the table at its own position. `target` is the factor that's asked about.
pub type Network {
  pub readonly factors: List<Factor>,
  pub readonly tables: List<Table>,
  pub readonly target: Size,
}
  where tables.size == factors.size,
    target < factors.size,
    every factor, own in tables { precede(own.causes, factor) }
  // No table lacks a row, and no row has too few chances or too many.
  claim are_whole(@tables, @factors)
  claim have_distinct_names(@factors)

pub fn Network.new(take factors: List<Factor>, take tables: List<Table>, target: Size) -> Network {
  proved require are_whole(tables, factors), have_distinct_names(factors), target < factors.size
  claim result.factors == old factors and result.target == target
  claim identical(result.tables, old tables)

  Network { factors, tables, target }
}

// Causes come before their effects, so nothing depends on itself.
pub fn precede(causes: [Size], effect: Int) -> Bool { causes.all(cause => cause < effect) }

pub spec fn are_whole(tables: [Table], factors: [Factor]) -> Bool {
  tables.size == factors.size and every factor, own in tables {
    precede(own.causes, factor)
      and (every _, row in own.rows { row.chances.size == factors[factor].states.size })
      and has_every_row(own.rows, own.causes, factors)
  }
}

pub spec fn has_every_row(rows: Map<List<Size>, Row>, causes: [Size], factors: [Factor]) -> Bool {
  every label: List<Size> {
    if is_label(label, causes, factors) { rows.has(label) }
  }
}

// The label has one of each cause's states.
pub spec fn is_label(label: [Size], causes: [Size], factors: [Factor]) -> Bool {
  label.size == causes.size and every at, cause in causes {
    cause < factors.size and label[at] < factors[cause].states.size
  }
}

pub spec fn Network.is_elimination_order(self, order: [Size]) -> Bool {
  lists_all_but(order, @factors.size, @target)
}

// The order has each of `count` factors but the target, once each.
pub spec fn lists_all_but(order: [Size], count: Int, target: Int) -> Bool {
  (every at, factor in order { factor < count and not order[..at].has(factor) })
    and every factor in 0..count { order.has(factor) == (factor != target) }
}

// Lists each of `count` factors but the target, in the order that they're declared.
pub fn all_but(count: Size, target: Size) -> List<Size> {
  proved require target < count
  claim lists_all_but(result, count, target) and result.is_sorted()

  var factors = List.filled_by(count, factor => Size(factor))
  _ = factors.remove(target)
  factors
}
