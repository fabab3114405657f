// A potential is a table of registers, with one for each combination of some factors' states. It's
// kept as a tree, so that two can be combined whatever order their factors are in.
part proofs/potential

import big { Nat }
import ./builder { Builder }
import ./factors { Factor }
import ./network { Network, is_label }
import ./steps { Operator, Register, Run }
import ./proofs/weight_lemmas { table_weight }
import ./spec/meaning { World }

pub type Potential = leaf(Register) | split(factor: Size, branches: List<Potential>)

pub spec fn Potential.register(self, world: World) -> Register? {
  match self {
    :leaf(register) => register
    :split(factor, branches) => {
      state = world.state(factor)
      if state < branches.size { branches[state].register(world) } else { none }
    }
  }
}

pub spec fn Potential.covers(self, world: World) -> Bool { @register(world) is not none }

pub spec fn Potential.value(self, run: Run, world: World) -> Int {
  if @register(world) is some(register) { run.value(register) } else { 0 }
}

pub spec fn Potential.ignores(self, factor: Int) -> Bool {
  every world: World {
    every state: Size {
      @register(world.with_state(factor, state)) == @register(world)
    }
  }
}

// Each leaf is one of the first `count` registers, and each split has a branch for every state.
pub spec fn Potential.is_complete(self, factors: [Factor], count: Int) -> Bool {
  match self {
    :leaf(register) => register < count
    :split(factor, branches) => factor < factors.size
      and branches.size == factors[factor].states.size
      and every branch in branches { branch.is_complete(factors, count) }
  }
}

// The potential can be used with this builder, however many more steps are written.
pub spec fn Potential.belongs_to(self, builder: Builder) -> Bool {
  every count: Size {
    if count >= builder.steps.size { @is_complete(builder.factors, count) }
  }
}

pub spec fn Potential.splits_on(self, factor: Int) -> Bool {
  :split(own, branches) = self else return false
  own == factor or any branch in branches { branch.splits_on(factor) }
}

pub fn Potential.mentions(self, factor: Size) -> Bool {
  claim result == @splits_on(factor)
  claim result or @ignores(factor)

  :split(own, branches) = self else return false
  if own == factor { return true }
  for branch in branches {
    if branch.mentions(factor) { return true }
  }

  false
}

// Every branch of a split has the same shape, so it's enough to count one.
// It's a float so that it can't overflow, and it has no effect on the answers.
pub fn Potential.entry_count(self) -> F64 {
  proved require any builder: Builder { @is_complete(builder.factors, builder.steps.size) }
  claim never panics except ["deep recursion"]

  if self is :split(_, branches) { F64(branches.size) * branches[0].entry_count() } else { 1.0 }
}

// Keeps just the entries in which the factor has this state.
fn Potential.restricted(self, factor: Size, state: Size) -> Potential {
  proved require @has_branch(factor, state)
  claim never panics except ["deep recursion"]
  claim if self is :leaf(_) { result is :leaf(_) }
  claim every other: Size {
    if result.splits_on(other) { other != factor and @splits_on(other) }
  }

  claim every factors: List<Factor> {
    every count: Size {
      if @is_complete(factors, count) { result.is_complete(factors, count) }
    }
  }

  claim every world: World {
    if factor < world.states.size or world.state(factor) == state {
      result.register(world) == @register(world.with_state(factor, state))
    }
  }

  :split(own, branches) = self else return self
  if own == factor { return branches[state].restricted(factor, state) }
  :split(own, branches.map(branch => branch.restricted(factor, state)))
}

// Returns the register for each of a factor's states, once every other factor has gone.
pub fn list_registers(builder: Builder, last: Potential, factor: Size) -> List<Register> {
  proved require last.belongs_to(builder), factor < builder.factors.size
  proved require every other: Size {
    if last.splits_on(other) { other == factor }
  }

  claim never panics except ["deep recursion"]
  claim result.size == builder.factors[factor].states.size
  claim every register in result { register < builder.steps.size }
  claim lists_registers(result, last, factor)

  var registers = List<Register>()
  for state in 0..builder.factors[factor].states.size {
    invariant registers.size == state and lists_registers(registers, last, factor)

    proof has_every_branch(last, builder.factors, builder.steps.size, factor, state)
    entry = last.restricted(factor, state)
    :leaf(register) = entry else panic("every other factor has gone")
    registers.push(register)
  }

  registers
}

pub spec fn lists_registers(outputs: [Register], last: Potential, target: Size) -> Bool {
  every world: World {
    if outputs.get(world.state(target)) is some(output) { last.register(world) == output }
  }
}

// Adds or multiplies two potentials, entry by entry.
pub fn combine(edit builder: Builder, operator: Operator, a: Potential, b: Potential) -> Potential {
  proved require a.belongs_to(builder), b.belongs_to(builder)
  decreases (if b is :leaf(_) { 0 } else { 1 }, a.node_count())
  claim never panics except ["deep recursion"]
  claim terminates
  claim builder.extends(old builder) and result.belongs_to(builder)
  claim every factor: Size {
    if result.splits_on(factor) { a.splits_on(factor) or b.splits_on(factor) }
  }

  claim every world: World { combines(builder, operator, a, b, result, world) }

  match a {
    :leaf(x) => {
      :leaf(y) = b else return combine(edit builder, operator, b, a)
      :leaf(builder.apply(operator, x, y))
    }
    :split(factor, branches) => {
      prove a.is_complete(builder.factors, builder.steps.size)
      var combined = List<Potential>()
      for state, branch in branches {
        invariant builder.extends(old builder) and combined.size == state

        invariant every world: World {
          if world.state(factor) < state {
            combines(builder, operator, a, b, combined[world.state(factor)], world)
          }
        }

        proof has_every_branch(b, builder.factors, builder.steps.size, factor, state)
        combined.push(combine(edit builder, operator, branch, b.restricted(factor, state)))
      }

      :split(factor, combined)
    }
  }
}

pub spec fn combines(
  builder: Builder,
  operator: Operator,
  a: Potential,
  b: Potential,
  both: Potential,
  world: World,
) -> Bool {
  if a.covers(world) and b.covers(world) {
    both.covers(world) and every run: Run {
      if run.follows(builder.steps) {
        both.value(run, world) == operator.exact(a.value(run, world), b.value(run, world))
      }
    }
  }
}

pub spec fn Potential.covers_states(self, world: World, factor: Int, count: Int) -> Bool {
  every state in 0..count { @covers(world.with_state(factor, state)) }
}

pub spec fn Potential.total(self, run: Run, world: World, factor: Int, count: Int) -> Int {
  range_list(0, count).sum(state => @value(run, world.with_state(factor, state)))
}

// Removes a factor that has `count` states, by adding up the entries that differ only in it.
pub fn sum_out(edit builder: Builder, whole: Potential, factor: Size, count: Size) -> Potential {
  proved require whole.belongs_to(builder), builder.has_states(factor, count)
  claim never panics except ["deep recursion"]
  claim builder.extends(old builder) and result.belongs_to(builder)
  claim every other: Size {
    if result.splits_on(other) { other != factor and whole.splits_on(other) }
  }

  claim every world: World { sums_out(builder, whole, factor, count, result, world) }

  var sum = Potential.leaf(builder.emit(:constant(Nat.zero())))
  for state in 0..count {
    invariant every world: World { sums_out(builder, whole, factor, state, sum, world) }
    invariant builder.extends(old builder) and sum.belongs_to(builder)
    invariant every other: Size {
      if sum.splits_on(other) { other != factor and whole.splits_on(other) }
    }

    proof has_every_branch(whole, builder.factors, builder.steps.size, factor, state)
    sum = combine(edit builder, :add, sum, whole.restricted(factor, state))
  }

  sum
}

pub spec fn sums_out(
  builder: Builder,
  whole: Potential,
  factor: Int,
  count: Int,
  sum: Potential,
  world: World,
) -> Bool {
  if factor < world.states.size and whole.covers_states(world, factor, count) {
    sum.covers(world) and every run: Run {
      if run.follows(builder.steps) {
        sum.value(run, world) == whole.total(run, world, factor, count)
      }
    }
  }
}

// The inputs that say how much each of a factor's `count` states counts.
pub fn of_inputs(edit builder: Builder, factor: Size, count: Size) -> Potential {
  proved require builder.has_states(factor, count)
  claim builder.extends(old builder) and result.belongs_to(builder)
  claim every world: World {
    if world.state(factor) < count { result.is_input(builder, world, factor) }
  }

  var leaves = List<Potential>()
  for state in 0..count {
    invariant every leaf in leaves { leaf is :leaf(register) and register < builder.steps.size }

    leaves.push(:leaf(builder.emit(:input(factor, state))))
  }

  :split(factor, leaves)
}

pub spec fn Potential.is_input(self, builder: Builder, world: World, factor: Int) -> Bool {
  @covers(world) and every run: Run {
    if run.follows(builder.steps) {
      @value(run, world) == run.inputs.value(factor, world.state(factor))
    }
  }
}

pub spec fn Potential.is_constant(self, builder: Builder, world: World, number: Int) -> Bool {
  @covers(world) and every run: Run {
    if run.follows(builder.steps) { @value(run, world) == number }
  }
}

// The weights in those rows of a factor's table whose first causes have the `given` states.
pub fn of_table(
  edit builder: Builder,
  network: Network,
  factor: Size,
  take given: List<Size> = [],
) -> Potential {
  proved require factor < network.tables.size, builder.factors == network.factors
  spec own_table = network.tables[factor]
  proved require given.size <= own_table.causes.size,
    is_label(given, own_table.causes[..given.size], network.factors)
  decreases own_table.causes.size - given.size
  claim never panics except ["deep recursion"]
  claim builder.extends(old builder) and result.belongs_to(builder)
  claim every world: World {
    if world.fits(network) and (old given).is_prefix_of(world.row_label(own_table)) {
      result.is_constant(builder, world, table_weight(own_table, factor, world))
    }
  }

  cause = network.tables[factor].causes.get(given.size)
    else return of_row(edit builder, network, factor, given)
  if not network.factors[cause].can_vary() {
    return of_table(edit builder, network, factor, given + [0])
  }

  var branches = List<Potential>()
  for state in 0..network.factors[cause].states.size {
    invariant builder.extends(old builder) and branches.size == state
    invariant every world: World {
      if world.fits(network)
          and given.is_prefix_of(world.row_label(own_table))
          and world.state(cause) < state {
        branches[world.state(cause)].is_constant(
          builder,
          world,
          table_weight(own_table, factor, world),
        )
      }
    }

    branches.push(of_table(edit builder, network, factor, (copy given) + [state]))
  }

  :split(cause, branches)
}

fn of_row(edit builder: Builder, network: Network, factor: Size, given: List<Size>) -> Potential {
  proved require factor < network.tables.size, builder.factors == network.factors
  proved require is_label(given, network.tables[factor].causes, network.factors)
  claim never panics except ["deep recursion"]
  claim builder.extends(old builder) and result.belongs_to(builder)
  claim every world: World {
    if world.fits(network) and given == world.row_label(network.tables[factor]) {
      result.is_constant(builder, world, table_weight(network.tables[factor], factor, world))
    }
  }

  own = network.tables[factor]
  chances = own.rows[given].chances
  var leaves = List<Potential>()
  for state in 0..network.factors[factor].states.size {
    invariant builder.extends(old builder) and leaves.size == state
    invariant every leaf in leaves { leaf is :leaf(register) and register < builder.steps.size }
    invariant every world: World {
      if given == world.row_label(own) and world.state(factor) < state {
        leaves[world.state(factor)].is_constant(builder, world, table_weight(own, factor, world))
      }
    }

    leaves.push(:leaf(builder.emit(:constant(chances[state].scaled(own.scale)))))
  }

  :split(factor, leaves)
}
