// What it means for a text to contain a run of words.
import ./words { Word }

pub spec fn occurs_at(text: [Word], run: [Word], at: Int) -> Bool {
  0 <= at <= text.size - run.size and text[at..at + run.size] == run
}

pub spec fn contains(text: [Word], run: [Word]) -> Bool {
  any at in 0..text.size + 1 { occurs_at(text, run, at) }
}

// Returns where the run first starts.
pub fn find(text: [Word], run: [Word]) -> Size? {
  claim (result is not none) == contains(text, run)
  claim if result is some(at) { occurs_at(text, run, at) }

  for at in 0..text.size - run.size + 1 {
    if text[at..at + run.size] == run { return at }
  }

  none
}
