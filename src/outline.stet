// A network without its names or its chances, which is all that choosing an order depends on.
import ./factors { Factor }
import ./network { Network, precede }

// The counts are floats, since their products can outgrow any Int.
pub data Outline { state_counts: List<F64>, causes: List<List<Size>> }
  where causes.size == state_counts.size, every factor, own in causes { precede(own, factor) }

pub fn Outline.of(network: Network) -> Outline {
  claim never panics
  claim result.factor_count() == network.factors.size

  Outline {
    state_counts: network.factors.map(factor => F64(factor.states.size)),
    causes: network.tables.map(own => varying(own.causes, network.factors)),
  }
}

pub fn Outline.factor_count(self) -> Size { @state_counts.size }

fn varying(causes: [Size], factors: [Factor]) -> List<Size> {
  proved require every cause in causes { cause < factors.size }
  claim never panics
  claim every cause in result { causes.has(cause) }

  causes.filter(cause => factors[cause].can_vary())
}
