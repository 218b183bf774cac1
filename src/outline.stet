// Collects a file's steps, and tracks which configurations are at its end. It accepts no step that
// is pointless or out of place.

import bitset { BitSet }
import ./formula { Formula }
import ./space { Space }
import ./steps {
  Branching, State, Step, active_lines, activity, are_all_needed, is_joined, open_count,
  parts_equal_lines, restarts_chain, states_after, through_last_line,
}

// An open chain: the configurations that take its current branch, and those that have taken none.
pub data Chain { taking: BitSet, waiting: BitSet }

pub type Outline {
  pub readonly space: read Space,
  pub readonly allowed: read BitSet,
  pub readonly branching: Branching,
  pub readonly steps: List<Step> = [],
  pub readonly chains: List<Chain> = [],
}
  claim are_all_needed(@space, @allowed, @steps) and open_count(@steps) == @chains.size
  claim every step in @steps { @branching.allows(step) }
  claim is_joined(@space, @allowed, @branching, @steps)
  claim every c: Int { states_after(@space, @steps, c).size == @chains.size }
  claim every depth, chain in @chains {
    every c: Int {
      chain.taking.has(c) == (@allowed.has(c) and states_after(@space, @steps, c)[depth] is :taking)
        and chain.waiting.has(c)
          == (@allowed.has(c) and states_after(@space, @steps, c)[depth] is :waiting)
    }
  }

// Whether two outlines are for the same syntax and configurations, and differ only in the
// directives after their last line, so that they give each configuration the same lines.
pub spec fn Outline.has_lines_of(self, other: Outline) -> Bool {
  identical(@space, other.space)
    and identical(@allowed, other.allowed)
    and @branching == other.branching
    and through_last_line(@steps) == through_last_line(other.steps)
    and every c: Int {
      active_lines(@space, @steps, c) == active_lines(@space, other.steps, c)
        and activity(@space, @steps, c) == activity(@space, other.steps, c)
    }
}

pub spec fn Outline.restarts_chain(self, guard: Formula) -> Bool {
  restarts_chain(@space, @allowed, @branching, @steps, guard)
}

pub fn Outline.new(space: Space, allowed: BitSet, branching: Branching) -> Outline {
  Outline { space, allowed, branching }
}

// The configurations that would get a line that was added now.
pub fn Outline.active(self) -> read BitSet {
  if @chains.is_empty() { @allowed } else { @chains[@chains.size - 1].taking }
}

// The configurations that reach the innermost chain.
pub fn Outline.arriving(self) -> read BitSet {
  proved require @chains.size > 0

  if @chains.size == 1 { @allowed } else { @chains[@chains.size - 2].taking }
}

// The configurations that could still take another branch of the innermost chain.
pub fn Outline.waiting(self) -> read BitSet {
  proved require @chains.size > 0

  @chains[@chains.size - 1].waiting
}

pub fn Outline.add_line(edit self, text: Str) {
  proved require any c: Int { @active().has(c) }
  proved require not parts_equal_lines(@space, @allowed, @steps)
  claim @steps == old @steps + [:line(text)]
  claim every c: Int {
    if @allowed.has(c) {
      active_lines(@space, @steps, c)
          == active_lines(@space, old @steps, c) + if @active().has(c) { [text] } else { [] }
        and activity(@space, @steps, c) == activity(@space, old @steps, c) + [@active().has(c)]
    }
  }

  @steps.push(:line(text))
}

pub fn Outline.open(edit self, guard: Formula) {
  proved require @space.divides(guard, @active()) and not @restarts_chain(guard)
  claim @has_lines_of(old self)

  @chains.push(Chain.new(@space, guard, @active()))
  @steps.push(:open(guard))
}

pub fn Outline.else_if(edit self, guard: Formula) {
  proved require @branching.has_else_if and @chains.size > 0 and @space.divides(guard, @waiting())
  claim @has_lines_of(old self)

  @chains[@chains.size - 1] = Chain.new(@space, guard, @waiting())
  @steps.push(:else_if(guard))
}

pub fn Outline.otherwise(edit self) {
  proved require @branching.has_otherwise and @chains.size > 0 and any c: Int { @waiting().has(c) }
  claim @has_lines_of(old self)

  @chains[@chains.size - 1] = Chain { taking: @waiting(), waiting: BitSet.new() }
  @steps.push(:otherwise)
}

pub fn Outline.close(edit self) {
  proved require @chains.size > 0
  claim @has_lines_of(old self)

  _ = @chains.pop()
  @steps.push(:close)
}

// Closes the chains that are still open, and returns the steps.
pub fn Outline.finish(take self) -> List<Step> {
  claim open_count(result) == 0 and are_all_needed(old @space, old @allowed, result)
  claim every step in result { (old @branching).allows(step) }
  claim through_last_line(result) == through_last_line(old @steps)
  claim is_joined(old @space, old @allowed, old @branching, result)
  claim every c: Int {
    active_lines(old @space, result, c) == active_lines(old @space, old @steps, c)
      and activity(old @space, result, c) == activity(old @space, old @steps, c)
  }

  while not @chains.is_empty() { @close() }

  @steps
}

fn Chain.new(space: Space, guard: Formula, arriving: BitSet) -> Chain {
  Chain { taking: space.select(guard, arriving), waiting: space.reject(guard, arriving) }
}
