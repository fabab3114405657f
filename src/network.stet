// A Bayesian network, and the question that's asked of it.
import ./factors { Factor }
import ./tables { Table }

// Each factor has the table at its own position. `target` is the factor that's asked about.
pub data Network { factors: List<Factor>, tables: List<Table>, target: Size }
  where tables.size == factors.size,
    target < factors.size,
    // Causes come before their effects, so nothing depends on itself.
    every factor, own in tables {
      every cause in own.causes { cause < factor }
    }

pub spec fn Network.is_elimination_order(self, order: [Size]) -> Bool {
  lists_all_but(order, @factors.size, @target)
}

// The order has each of `count` factors but the target, once each.
pub spec fn lists_all_but(order: [Size], count: Int, target: Int) -> Bool {
  (every at, factor in order { factor < count and not order[..at].has(factor) })
    and every factor in 0..count { order.has(factor) == (factor != target) }
}
