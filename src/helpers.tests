// What the tests of several modules share.
import ./comparison { Comparison }
import ./paper

// Reads two marked papers, and compares them.
pub fn compare_texts(draft: Str, published: Str) -> Comparison {
  comparison.compare(paper.read(draft), paper.read(published))
}

// Lets any generated byte choose among some texts.
pub fn one_of(choices: [Text], pick: u8) -> Text { choices[pick % choices.size] }

// Returns a text that has one of the scraps for each pick.
pub fn made_of(scraps: [Text], picks: [u8], separator: Str = "") -> Text {
  picks.map(pick => one_of(scraps, pick)).join(separator)
}
