// Measures how much two texts share in wording and formulas, whatever their symbols are called.
import unicode
import ./tokens { Token, word_set }

// A share, in thousandths. Whole numbers keep a score from depending on the order of a sum.
pub type Share = Int where 0 <= it <= 1000

pub fn share(part: Int, whole: Int) -> Share {
  require 0 <= part <= whole

  if whole == 0 { 0 } else { part * 1000 / whole }
}

// A word or a short run of a formula. The rarer it is in the paper, the more it weighs.
type Feature { id: Size, weight: Int }

// The features of one text, in order of their ids.
pub type Bag { features: List<Feature>, pub readonly weight: Int }

fn bag_of(take features: List<Feature>) -> Bag {
  weight = features.sum(feature => feature.weight)
  Bag { features, weight }
}

// Calls `visit` for each of this bag's features, with whether the other bag has it too.
fn Bag.compare(self, other: Bag, visit: fn(Feature, Bool)) {
  var at: Size = 0
  for feature in @features {
    while at < other.features.size and other.features[at].id < feature.id { at += 1 }
    visit(feature, at < other.features.size and other.features[at].id == feature.id)
  }
}

pub fn Bag.shared_weight(self, other: Bag) -> Int {
  var total = 0
  @compare(other, (feature, is_shared) => {
    if is_shared { total += feature.weight }
  })

  total
}

pub fn Bag.without(self, other: Bag) -> Bag {
  var rest = List<Feature>()
  @compare(other, (feature, is_shared) => {
    if not is_shared { rest.push(feature) }
  })

  bag_of(rest)
}

pub fn Bag.likeness(self, other: Bag) -> Share {
  share(2 * @shared_weight(other), @weight + other.weight)
}

const filler_words = word_set(
  "a an the of to in on at by as with and be is are it its this that we let then suppose assume "
    + "have has so thus hence there"
)

// Returns a bag for each of the draft's texts, and one for each of the published paper's.
pub fn weigh(draft: [List<Token>], published: [List<Token>]) -> (List<Bag>, List<Bag>) {
  var known = Map<Text, Int>()
  draft_ids = draft.map(text => feature_ids(text, edit known))
  published_ids = published.map(text => feature_ids(text, edit known))

  // A word that's used once in each version is as rare as one that's used once in all.
  in_draft = count_uses(draft_ids, known.size)
  in_published = count_uses(published_ids, known.size)
  text_count = max(draft.size, published.size)
  features = List.filled_by(known.size, id => {
    rarity = 1 + doublings(max(in_draft[id], in_published[id]), text_count)
    Feature { id, weight: known.value_at(id) * rarity }
  })

  (
    draft_ids.map(ids => bag_of(ids.map(id => features[id]))),
    published_ids.map(ids => bag_of(ids.map(id => features[id]))),
  )
}

// Returns how often `count` can be doubled without passing `total`.
fn doublings(count: Int, total: Int) -> Int {
  require count > 0

  var times = 0
  while (count << (times + 1)) <= total { times += 1 }
  times
}

fn count_uses(texts: [List<Size>], feature_count: Size) -> List<Int> {
  var uses = List.filled(feature_count, 0)
  for ids in texts {
    for id in ids { uses[id] += 1 }
  }

  uses
}

// A formula gives many more features than a phrase of its size, so each counts for less.
const word_weight = 3
const formula_weight = 1
const max_run = 3

// `known` has each feature's weight before rarity is counted, and its position is the feature's id.
fn feature_ids(text: [Token], edit known: Map<Text, Int>) -> List<Size> {
  var ids = List<Size>()
  for at, token in text {
    if token.role == :word {
      word = unicode.lower(token.text)
      if word.char_count() > 1 and not filler_words.has(word) {
        ids.push(known.position_or_insert(word.trim_suffix("s"), word_weight))
      }
    } else {
      var shape = "", has_sign = false
      for part in text[at..].first_items(max_run) {
        if part.role is :word | :reference or part.text is "." | "," { break }
        shape.add(if part.role == :symbol { " ?" } else { " {part.text}" })
        has_sign = has_sign or part.role == :sign
        if has_sign { ids.push(known.position_or_insert(shape, formula_weight)) }
      }
    }
  }

  ids.sort()
  ids.dedup()
  ids
}
