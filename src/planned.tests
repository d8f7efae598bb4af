// Drawn papers, with a plain model of what each of their results is under.
import ./names { Kind }

// One of five statements. The draft has them in order, and the published paper in order of `rank`.
pub data Plan { kind: Kind, new_kind: Kind?, career: Career, rank: u8, refers_to: Slot? }
pub type Career = kept | also_kept | reworded | dropped | added
pub type Slot = Int where 0 <= it < 5

pub const wordings: List<Text> = [
  "Every smooth conic with rational points splits",
  "Blowups along closed subschemes remain proper morphisms",
  "Algebraic tori embed into general linear groups",
  "Flips of terminal threefolds stop after finitely many steps",
  "Elliptic pencils admit relatively minimal regular models",
]

// The statements that one version has, in its order, each with its kind there.
pub data Version { slots: List<Size>, kinds: List<Kind> }

pub fn versions(plans: [Plan]) -> (Version, Version) {
  slots: List<Size> = List.filled_by(plans.size, at => at)
  before = slots.filter(at => plans[at].career != :added)
  after = slots.filter(at => plans[at].career != :dropped).sorted_by(at => plans[at].rank)
  (
    Version { slots: before, kinds: plans.map(plan => plan.kind) },
    Version { slots: after, kinds: plans.map(plan => plan.new_kind else plan.kind) },
  )
}

pub fn Version.title(self, slot: Size) -> Text { "{@kinds[slot].title} {slot}" }

pub fn Version.written(self, plans: [Plan], rewording: Str) -> Text {
  var text = ""
  for slot in @slots {
    text.add("## {@title(slot)} \\label\{s{slot}} {wordings[slot]}")
    if plans[slot].career == :reworded { text.add(rewording) }
    if plans[slot].refers_to is some(target) { text.add(" \\ref\{s{target}}") }
    text.add("\n")
  }

  text + "## Remark 9 Nothing else is known."
}

fn Version.reaches(self, from: Size, to: Size) -> Bool {
  (some(ours), some(theirs)) = (@slots.find(from), @slots.find(to)) else return false
  match @kinds[from] {
    :convention => from != to
    :assumption | :hypothesis | :setup => ours < theirs
    else => false
  }
}

pub fn Plan.reads_the_same(self) -> Bool {
  @career is :kept | :also_kept and (@new_kind else @kind).family == @kind.family
}

// Returns a statement and all that it refers to, directly or not.
pub fn chain_from(plans: [Plan], start: Size) -> List<Size> {
  var chain: List<Size> = [start]
  while plans[chain[chain.size - 1]].refers_to is some(next) and not chain.has(next) {
    chain.push(next)
  }

  chain
}

// Returns the changed statements that one is under, with the draft's first.
pub fn changed_over(plans: [Plan], slot: Size) -> List<Size> {
  (before, after) = versions(plans)
  (before.slots + after.slots.filter(other => not before.slots.has(other))).filter(other => {
    chain_from(plans, other).any(behind => not plans[behind].reads_the_same())
      and (before.reaches(other, slot) or after.reaches(other, slot))
  })
}
