// Decides whether a statement is unchanged. No citation is updated without this.
import ./tokens { Role, Token }

pub fn is_renamable(role: Role) -> Bool { role is :symbol | :reference }

// The rule, in the spec's words. Two places hold the same symbol in one statement exactly when they
// do in the other, which makes the renaming one-to-one. References are held to that too, so that
// "(1.1) implies (1.2)" can't turn into "(3.1) implies (3.1)".
pub spec fn is_unchanged(before: [Token], after: [Token]) -> Bool {
  before.size == after.size
    and (every i in 0..before.size {
      before[i].role == after[i].role
        and (before[i].role is :symbol | :reference or before[i].text == after[i].text)
    })
    and (every i in 0..before.size {
      every j in 0..i {
        if before[i].role is :symbol | :reference and before[j].role is :symbol | :reference {
          (before[i].text == before[j].text) == (after[i].text == after[j].text)
        }
      }
    })
}

// The renamings of two unchanged statements are one-to-one when they're taken together, counting
// the letters that keep their names.
pub spec fn renamings_agree(
  before: [Token],
  after: [Token],
  other_before: [Token],
  other_after: [Token],
) -> Bool {
  before.size == after.size and other_before.size == other_after.size and every i, ours in before {
    every j, theirs in other_before {
      if (ours.role == :symbol or ours.is_fixed_letter)
          and (theirs.role == :symbol or theirs.is_fixed_letter) {
        (ours.text == theirs.text) == (after[i].text == other_after[j].text)
      }
    }
  }
}

// The map has each symbol and reference of the first `count` tokens, with a place where it's used.
spec fn holds_first_uses(first: Map<Text, Size>, statement: [Token], count: Int) -> Bool {
  count <= statement.size
    and (every i in 0..count {
      if statement[i].role is :symbol | :reference { first.has(statement[i].text) }
    })
    and (every text, i in first {
      i < count and statement[i].role is :symbol | :reference and statement[i].text == text
    })
}

pub fn is_same(before: [Token], after: [Token]) -> Bool {
  claim result == is_unchanged(before, after)

  if before.size != after.size { return false }

  // Where each symbol or reference is first used.
  var first_before = Map<Text, Size>(), first_after = Map<Text, Size>()
  for at, token in before {
    invariant is_unchanged(before[..at], after[..at])
    invariant holds_first_uses(first_before, before, at)
      and holds_first_uses(first_after, after, at)
    invariant every i in 0..at {
      if before[i].role is :symbol | :reference {
        first_before.get(before[i].text) == first_after.get(after[i].text)
      }
    }

    other = after[at]
    if token.role != other.role { return false }
    if is_renamable(token.role) {
      if first_before.get_or_insert(token.text, at) != first_after.get_or_insert(other.text, at) {
        return false
      }
    } else if token.text != other.text {
      return false
    }
  }

  true
}

// Returns each symbol that has a new name in an unchanged statement, with that name.
pub fn renamed_symbols(before: [Token], after: [Token]) -> Map<Text, Text> {
  require before.size == after.size

  var renamed = Map<Text, Text>()
  for at, token in before {
    if token.role == :symbol and token.text != after[at].text {
      renamed[token.text] = after[at].text
    }
  }

  renamed
}

// What a symbol is called in an unchanged statement's new version, which may be what it was.
pub data Rename { name: Text, new_name: Text }

pub spec fn has_every_symbol(renames: [Rename], before: [Token], after: [Token]) -> Bool {
  before.size == after.size and every i, token in before {
    if token.role == :symbol or token.is_fixed_letter {
      any rename in renames {
        rename.name == token.text and rename.new_name == after[i].text
      }
    }
  }
}

// Returns all of an unchanged statement's symbols, even the fixed ones, in order of first use.
pub fn renaming(before: [Token], after: [Token]) -> List<Rename> {
  require before.size == after.size
  claim has_every_symbol(result, before, after)

  var renames = List<Rename>()
  for at, token in before {
    if token.role == :symbol or token.is_fixed_letter {
      renames.push_unique(Rename { name: token.text, new_name: after[at].text })
    }
  }

  renames
}

// Whether the other renaming gives this symbol a different name, or its name to a different symbol.
pub fn Rename.disagrees_with(self, others: [Rename]) -> Bool {
  others.any(other => (@name == other.name) != (@new_name == other.new_name))
}
