// What a paper's results say, with no trace of any number. The pairing gets only this.
import ./names { Span }
import ./paper { Paper }
import ./tokens { Token }

// Each list has an item for each result.
pub data Content {
  statements: List<List<Token>>,
  proofs: List<List<Token>>,
  uses: List<List<Size>>,
}

// The texts differ only in their spacing and in the numbers of their references, one-to-one.
spec fn is_renumbered_text(before: [Token], after: [Token]) -> Bool {
  before.size == after.size
    and (every i in 0..before.size {
      before[i].role == after[i].role
        and (before[i].role == :reference or before[i].text == after[i].text)
    })
    and (every i in 0..before.size {
      every j in 0..before.size {
        if before[i].role == :reference and before[j].role == :reference {
          (before[i].text == before[j].text) == (after[i].text == after[j].text)
        }
      }
    })
}

// The papers have the same results, under any names, and their references lead to the same ones.
pub spec fn is_renumbered(before: Paper, after: Paper) -> Bool {
  before.results.size == after.results.size and every at, stated in before.results {
    is_renumbered_text(stated.statement, after.results[at].statement)
      and is_renumbered_text(stated.proof, after.results[at].proof)
      and stated.uses == after.results[at].uses
  }
}

pub fn of(paper: Paper) -> Content {
  results = paper.results
  Content {
    statements: List.filled_by(results.size, at => without_numbers(results[at].statement)),
    proofs: List.filled_by(results.size, at => without_numbers(results[at].proof)),
    uses: results.map(stated => stated.uses),
  }
}

spec fn is_first_use(text: [Token], name: Text, at: Int) -> Bool {
  0 <= at < text.size
    and text[at].role == :reference
    and text[at].text == name
    and every i in 0..at { text[i].role != :reference or text[i].text != name }
}

spec fn stands_for(plain: Token, text: [Token], at: Int) -> Bool {
  0 <= at < text.size
    and plain.role == text[at].role
    and plain.span.start == 0
    and plain.span.end == 0
    and not plain.is_fixed_letter
    and plain.formula is none
    and if plain.role == :reference {
      any first in 0..text.size {
        is_first_use(text, text[at].text, first) and plain.text.bytes == signed_decimal(first)
      }
    } else {
      plain.text == text[at].text
    }
}

// Names each reference by the place of its first use. The spans go too, as they'd show how long a
// number was.
fn without_numbers(text: [Token]) -> List<Token> {
  claim result.size == text.size and every at, plain in result { stands_for(plain, text, at) }

  var found = List<Token>(), first_uses = Map<Text, Size>()
  for at, token in text {
    invariant every name, first in first_uses { is_first_use(text, name, first) }
    invariant every i in 0..at {
      if text[i].role == :reference { first_uses.has(text[i].text) }
    }

    name = if token.role == :reference {
      "{first_uses.get_or_insert(token.text, at)}"
    } else {
      token.text
    }

    found.push(Token { role: token.role, text: name, span: Span { start: 0, end: 0 } })
  }

  found
}

pub proof fn ignores_numbers(before: Paper, after: Paper) {
  require is_renumbered(before, after)
  claim of(before) == of(after)
}
