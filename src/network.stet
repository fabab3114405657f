// A Bayesian network, and the question that's asked of it.
import ./factors { Factor }
import ./tables { Table }

// Each factor has the table at its own position. `target` is the factor that's asked about.
pub data Network { factors: List<Factor>, tables: List<Table>, target: Size }
  where tables.size == factors.size,
    target < factors.size,
    // Causes come before their effects, so nothing depends on itself.
    every factor, own in tables {
      every cause in own.causes { cause < factor }
    }

// The order has every factor but the target, once each.
pub spec fn Network.is_elimination_order(self, order: [Size]) -> Bool {
  (every at, factor in order { factor < @factors.size and not order[..at].has(factor) })
    and every factor in 0..@factors.size { order.has(factor) == (factor != @target) }
}
