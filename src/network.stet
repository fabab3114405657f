// A Bayesian network, and the question that's asked of it.
import ./factors { Factor }
import ./tables { Table }

// Each factor has the table at its own position. `target` is the factor that's asked about.
pub data Network { factors: List<Factor>, tables: List<Table>, target: Size }
  where tables.size == factors.size,
    target < factors.size,
    // Causes come before their effects, so nothing depends on itself.
    every factor, own in tables {
      every cause in own.causes { cause < factor }
    }
