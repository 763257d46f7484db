// Finds the regions, as ranges of the reading order, in linear time.
//
// A *hammock* is a set of instructions that control enters only at one of them, and always leaves
// for the same place. It's *prime* if it isn't just one hammock followed by another. Two hammocks
// can partly overlap only as stretches of the same sequence, so the regions are the primes, the
// longest sequences of them, and the straight runs of instructions inside those.
import ./order { Order, position_at }

pub type Shape = sequence | prime | unreachable | live_and_dead
pub data Span { start: u32, end: u32, shape: Shape }

// Returns the regions by where they end, inner ones first. The last is the whole routine.
pub fn find(order: Order) -> List<Span> {
  var spans = without_gates(order, join_sequences(find_primes(order)))
  live_count = u32(order.layout.live_count)
  count = u32(order.layout.nodes.size - 1)
  if live_count < count {
    spans.push(Span { start: live_count, end: count, shape: :unreachable })
    spans.push(Span { start: 0, end: count, shape: :live_and_dead })
  } else if spans.is_empty() {
    spans.push(Span { start: 0, end: count, shape: :sequence })
  }

  spans
}

// The search goes by the order's places, and this turns them into positions. An endless loop is
// then the same range as its body, so it takes over the body's parts.
fn without_gates(order: Order, spans: [Span]) -> List<Span> {
  var kept = List<Span>()
  for span in spans {
    (start, end) = (position_at(order.gates, span.start), position_at(order.gates, span.end))
    if kept.last() is some(body) and body.start == start and body.end == end { _ = kept.pop() }
    kept.push(Span { start, end, shape: span.shape })
  }

  kept
}

data Prime {
  start: u32,
  end: u32,
  is_plain: Bool,  // It's one instruction that doesn't loop, so it isn't worth a region.
  has_previous: Bool = false,  // It continues a sequence.
  has_next: Bool = false,
}

// A place that could still start a hammock whose way out comes right after it. Because of the
// edges between here and the next candidate, that hammock can't end before `least_end`.
data Candidate { start: u32, least_end: u32 }

type Primes {
  found: List<Prime> = [],
  longest_from: List<u32>,  // Where the longest prime so far from each place ends, or 0.
  leading_to: List<u32?>,   // The prime that dominates each place and leaves for it.
}

// A hammock either is all that its start dominates, which the order has noted, or ends at an
// instruction that its start dominates. Of those that end at one place, only the shortest is prime.
fn find_primes(order: Order) -> List<Prime> {
  count = order.single_exit_ends.size
  predecessors = order.flow.reversed()
  var primes = Primes { longest_from: List.filled(count, 0), leading_to: List.filled(count, none) }
  var subtrees = List<u32>(), candidates = List<Candidate>()
  for at in 0..u32(count) {
    end = at + 1
    if order.single_exit_ends[at] is not none { subtrees.push(at) }
    while subtrees.last() is some(start) and order.single_exit_ends[start] == end {
      // It splits after the last prime from its start, unless the rest goes back there.
      split = primes.longest_from[start]
      if split == 0 or predecessors.successors(start).any(from => split <= from < end) {
        primes.add(start, end, predecessors.successors(start))
      }

      _ = subtrees.pop()
    }

    if end == count { break }
    (first_target, last_target) = extremes(order.flow.successors(at))
    (first_predecessor, _) = extremes(predecessors.successors(end))
    var nearest = Candidate { start: at, least_end: last_target }
    while nearest.start > min(first_target, first_predecessor) {
      outer = candidates.pop() else panic("place 0 is always a candidate")
      (_, last_predecessor) = extremes(predecessors.successors(nearest.start))
      least_end = max(outer.least_end, max(nearest.least_end, last_predecessor + 1))
      nearest = Candidate { start: outer.start, least_end }
    }

    candidates.push(nearest)
    if nearest.least_end <= end and order.single_exit_ends[nearest.start] != end {
      primes.leading_to[end] = u32(primes.found.size)
      primes.add(nearest.start, end, predecessors.successors(nearest.start))
    }
  }

  primes.found
}

// `predecessors` are the places that have an edge to `start`.
fn Primes.add(edit self, start: u32, end: u32, predecessors: [u32]) {
  var prime = Prime { start, end, is_plain: end == start + 1 and not predecessors.has(start) }

  // If later code goes back to this start, it's a larger prime that continues the sequence. That
  // can be so for very many primes, and the last predecessor, which is the highest, settles it at
  // once.
  if @leading_to[start] is some(previous) and predecessors[predecessors.size - 1] < end {
    prime.has_previous = true
    @found[previous].has_next = true
  }

  @longest_from[start] = end
  @found.push(prime)
}

fn extremes(places: [u32]) -> (u32, u32) {
  var least = places[0], greatest = places[0]
  for place in places {
    least = min(least, place)
    greatest = max(greatest, place)
  }

  (least, greatest)
}

// A sequence so far, and the straight run that it ends with, which may be empty.
data OpenSequence { start: u32, run_start: u32 }

fn join_sequences(primes: [Prime]) -> List<Span> {
  var spans = List<Span>(), open = List<OpenSequence>()
  for index, prime in primes {
    end = prime.end
    var sequence = OpenSequence { start: prime.start, run_start: prime.start }
    if prime.has_previous {
      sequence = open.pop() else panic("the previous prime left it open")
    }

    if not prime.is_plain {
      spans.push(Span { start: prime.start, end, shape: :prime })
      sequence.run_start = end
    }

    run_goes_on = primes.get(index + 1) is some(next) and next.is_plain and next.has_previous
    if not run_goes_on and end - sequence.run_start > 1 {
      spans.push(Span { start: sequence.run_start, end, shape: :sequence })
    }

    if prime.has_next {
      open.push(sequence)
    } else if prime.has_previous and sequence.start < sequence.run_start {
      spans.push(Span { start: sequence.start, end, shape: :sequence })
    }
  }

  spans
}
