// Follows references from statement to statement. `references` lists the results that each
// statement refers to directly, and may have cycles.

// Whether following that many references can lead from one result to the other.
pub spec fn leads_to(references: [List<Size>], from: Int, to: Int, steps: Int) -> Bool {
  if steps <= 0 { return from == to }
  any last, targets in references {
    leads_to(references, from, last, steps - 1) and any target in targets { target == to }
  }
}

// If no one reference leads out of some results, then no chain of them does.
pub proof fn stays_inside(
  references: [List<Size>],
  from: Int,
  steps: Int,
  is_inside: fn(Int) -> Bool,
) {
  require is_inside(from)
  require every at, targets in references {
    if is_inside(at) {
      every target in targets { is_inside(target) }
    }
  }

  claim every to: Int {
    if leads_to(references, from, to, steps) { is_inside(to) }
  }

  if steps > 0 { stays_inside(references, from, steps - 1, is_inside) }
}

// Flags `start` and all that it leads to. graph.Graph.reached doesn't claim that it misses none.
pub fn reached(references: [List<Size>], start: Size) -> List<Bool> {
  claim result.size == references.size and every to, is_flagged in result {
    every steps: Int {
      if leads_to(references, start, to, steps) { is_flagged }
    }
  }

  var is_reached = List.filled(references.size, false), found: List<Size> = [start], done: Size = 0
  is_reached[start] = true
  while done < found.size {
    invariant every at, is_flagged in is_reached { is_flagged == found.has(at) }
    invariant every at in found[..done] {
      at < references.size and every target in references[at] { is_reached.get(target) == true }
    }

    for target in references[found[done]] {
      if not is_reached[target] {
        is_reached[target] = true
        found.push(target)
      }
    }

    done += 1
  }

  prove every steps: Int {
    every to, is_flagged in is_reached {
      if leads_to(references, start, to, steps) { is_flagged }
    }
  } by {
    stays_inside(references, start, steps, at => is_reached.get(at) == true)
  }

  is_reached
}
