// Checks that a published statement refers to the pairs of what its draft referred to, and that
// those are unchanged.
import ./cross_references { Reference }
import ./outcomes { Outcome }
import ./paper { Result }

// The new reference is to the same equation or item of the old one's pair, which is unchanged.
spec fn follows(before: Reference, after: Reference, outcomes: [Outcome]) -> Bool {
  before.target < outcomes.size
    and outcomes[before.target] is :unchanged(pair)
    and after.target == pair
    and after.part == before.part
}

// The two statements have their references in the same places, and each follows its result.
pub spec fn refers_to_pairs(before: Result, after: Result, outcomes: [Outcome]) -> Bool {
  ours = before.referents.marked
  theirs = after.referents.marked
  ours.size == theirs.size and every i in 0..ours.size {
    ours[i].token == theirs[i].token and follows(ours[i], theirs[i], outcomes)
  }
}

pub fn are_in_place(before: Result, after: Result, outcomes: [Outcome]) -> Bool {
  claim result == refers_to_pairs(before, after, outcomes)

  ours = before.referents.marked
  theirs = after.referents.marked
  if ours.size != theirs.size { return false }
  for index, reference in ours {
    if outcomes[reference.target] != :unchanged(theirs[index].target)
        or reference.token != theirs[index].token
        or reference.part != theirs[index].part {
      return false
    }
  }

  true
}

// Taken together, the published statements at `places` refer to just the pairs of what the draft's
// statement did, and all of those are unchanged.
pub spec fn shares_out_references(
  before: Result,
  published: [Result],
  places: [Size],
  outcomes: [Outcome],
) -> Bool {
  (every ours in before.referents.marked {
    any place in places {
      place < published.size
        and any theirs in published[place].referents.marked { follows(ours, theirs, outcomes) }
    }
  })
    and every place in places {
      place < published.size and every theirs in published[place].referents.marked {
        any ours in before.referents.marked { follows(ours, theirs, outcomes) }
      }
    }
}

// A rewritten statement may move or repeat a reference, or share them out among its pieces.
pub fn are_shared_out(
  before: Result,
  published: [Result],
  places: [Size],
  outcomes: [Outcome],
) -> Bool {
  claim result == shares_out_references(before, published, places, outcomes)

  ours = before.referents.marked
  var pairs = List<(Size, Size?)>()
  for done, reference in ours {
    invariant pairs.size == done and every i in 0..done {
      ours[i].target < outcomes.size
        and outcomes[ours[i].target] == :unchanged(pairs[i].0)
        and ours[i].part == pairs[i].1
    }

    :unchanged(partner) = outcomes[reference.target] else return false
    pairs.push((partner, reference.part))
  }

  theirs = references_in(published, places)
  have_same_items(pairs, theirs)
}

// Returns the result and the part that each reference in some statements leads to.
fn references_in(results: [Result], places: [Size]) -> List<(Size, Size?)> {
  claim every place in places {
    place < results.size
      and every each in results[place].referents.marked { result.has((each.target, each.part)) }
  }

  claim every found in result {
    any place in places {
      place < results.size
        and any each in results[place].referents.marked { found == (each.target, each.part) }
    }
  }

  places.flat_map(place => results[place].referents.marked.map(each => (each.target, each.part)))
}

fn have_same_items(ours: [(Size, Size?)], theirs: [(Size, Size?)]) -> Bool {
  claim result
    == ((every each in ours { theirs.has(each) }) and every each in theirs { ours.has(each) })

  Set.of(ours) == Set.of(theirs)
}
