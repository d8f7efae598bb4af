// Finds what's behind a row: all that it refers to in the draft or is under, directly or through
// others. A new result has no draft, so nothing is behind it.
import ./chains { leads_to }
import ./comparison { Comparison }
import ./outcomes { Row }

// For each of the draft's results, the positions of what's directly behind it.
pub type Dependencies {
  pub readonly drafted: List<List<Size>>,
  pub readonly added: List<List<Size>>,
  pub readonly published_count: Size,
}

pub fn of(compared: Comparison) -> Dependencies {
  claim result.drafted.size == compared.draft.results.size
    and result.added.size == compared.draft.results.size
    and result.published_count == compared.published.results.size
  claim every at, stated in compared.draft.results {
    (every reference in stated.referents.marked { result.drafted[at].has(reference.target) })
      and every row in compared.under[at] {
        match row {
          :drafted(other) => result.drafted[at].has(other)
          :added(place) => result.added[at].has(place)
        }
      }
  }

  draft = compared.draft.results
  Dependencies {
    drafted: List.filled_by(draft.size, at => {
      draft[at].targets() + compared.under[at].filter_map(row => row.drafted_at())
    }),
    added: List.filled_by(draft.size, at => compared.under[at].filter_map(row => row.added_at())),
    published_count: compared.published.results.size,
  }
}

pub spec fn Dependencies.is_behind(self, row: Row, other: Row) -> Bool {
  row is :drafted(start) and other != row and match other {
    :drafted(at) => at < @drafted.size and any steps: Int { leads_to(@drafted, start, at, steps) }
    :added(place) => place < @published_count and any at, places in @added {
      places.has(place) and any steps: Int { leads_to(@drafted, start, at, steps) }
    }
  }
}

// Returns those among some rows that are behind this one.
pub fn Dependencies.behind(self, row: Row, among: [Row]) -> List<Row> {
  require @added.size == @drafted.size
  claim every other in among {
    if @is_behind(row, other) { result.has(other) }
  }

  :drafted(start) = row else return []
  is_reached = chains.reached(@drafted, start)
  var is_over = List.filled(@published_count, false)
  for at, places in @added {
    invariant every done in 0..at {
      if is_reached[done] {
        every place in @added[done] { is_over.get(place) == true }
      }
    }

    if is_reached[at] {
      for place in places { is_over[place] = true }
    }
  }

  among.filter(other => match other {
    :drafted(at) => at != start and is_reached[at]
    :added(place) => is_over[place]
  })
}
