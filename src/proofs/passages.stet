part of passages

// Why no reused word is missed. A core is a passage that has just eight words of its own, and
// begins and ends with one. The search covers every core, and each reused word is in a core.
//
// A run is given here by its place in the left post, and the `shift` to its place in the right one.

spec fn is_core(left: Document, right: Document, shift: Int, start: Int, end: Int) -> Bool {
  matches(left, right, shift, start, end)
    and is_own(left, right, shift, start)
    and is_own(left, right, shift, end - 1)
    and own_count(left, right, shift, start, end) == 8
    and left.is_discounted[start..end].count_of(false) == 8
}

// Says that no core which starts at these two words is longer than `size`.
spec fn holds_cores(
  left: Document,
  left_start: Int,
  right: Document,
  right_start: Int,
  size: Int,
) -> Bool {
  every end in 0..left.words.size + 1 {
    if is_core(left, right, right_start - left_start, left_start, end) { end <= left_start + size }
  }
}

spec fn covers_cores_at(found: [Passage], left: Document, right: Document, start: Int) -> Bool {
  every right_start in 0..right.words.size {
    every end in 0..left.words.size + 1 {
      if is_core(left, right, right_start - start, start, end) {
        any passage in found { passage.left.start <= start and end <= passage.left.end }
      }
    }
  }
}

spec fn covers_cores(found: [Passage], left: Document, right: Document) -> Bool {
  every start in 0..left.words.size { covers_cores_at(found, left, right, start) }
}

proof fn cores_start_alike(left: Document, right: Document) {
  claim every start in 0..left.words.size {
    every right_start in 0..right.words.size {
      every end in 0..left.words.size + 1 {
        if is_core(left, right, right_start - start, start, end) {
          starts_alike(left, start, right, right_start)
        }
      }
    }
  }
}

// A core that starts eight own words or more before the end of a passage is inside it.
proof fn skipped_cores_are_covered(
  found: [Passage],
  passage: Passage,
  left: Document,
  right: Document,
  start: Int,
  last: Int,
) {
  require found.has(passage),
    passage.left.start <= start <= last < passage.left.end <= left.words.size
  require left.is_discounted[last..passage.left.end].count_of(false) >= 8
  claim covers_cores_at(found, left, right, start)

  prove every end in passage.left.end + 1..left.words.size + 1 {
    if not left.is_discounted[end - 1] { left.is_discounted[start..end].count_of(false) > 8 }
  }
}

proof fn own_count_from_front(left: Document, right: Document, shift: Int, start: Int, end: Int) {
  require start < end
  decreases end - start
  claim own_count(left, right, shift, start, end)
    == Int(is_own(left, right, shift, start)) + own_count(left, right, shift, start + 1, end)

  if start + 1 < end { own_count_from_front(left, right, shift, start, end - 1) }
}

proof fn own_count_grows(
  left: Document,
  right: Document,
  shift: Int,
  earlier: Int,
  start: Int,
  end: Int,
) {
  require earlier <= start <= end
  decreases end - start
  claim own_count(left, right, shift, earlier, end) >= own_count(left, right, shift, start, end)

  if start < end { own_count_grows(left, right, shift, earlier, start, end - 1) }
}

proof fn own_count_where_marks_agree(
  left: Document,
  right: Document,
  shift: Int,
  start: Int,
  end: Int,
) {
  require 0 <= start <= end <= left.words.size
  require every at in start..end { is_own(left, right, shift, at) == not left.is_discounted[at] }

  decreases end - start
  claim own_count(left, right, shift, start, end) == left.is_discounted[start..end].count_of(false)

  if start < end {
    own_count_where_marks_agree(left, right, shift, start, end - 1)
  }
}

// Takes words off each end of a run until it's a core that still has the word at `at`.
proof fn word_is_covered(
  found: [Passage],
  left: Document,
  right: Document,
  shift: Int,
  start: Int,
  end: Int,
  at: Int,
) {
  require covers_cores(found, left, right), marks_agree(left, right)
  require matches(left, right, shift, start, end), own_count(left, right, shift, start, end) >= 8
  require start <= at < end, is_own(left, right, shift, at)
  decreases end - start
  claim any passage in found { passage.left.start <= at < passage.left.end }

  own_count_from_front(left, right, shift, start, end)
  if at < end - 1 and own_count(left, right, shift, start, end - 1) >= 8 {
    word_is_covered(found, left, right, shift, start, end - 1, at)
  } else if start < at and own_count(left, right, shift, start + 1, end) >= 8 {
    word_is_covered(found, left, right, shift, start + 1, end, at)
  } else {
    own_count_where_marks_agree(left, right, shift, start, end)
  }
}

pub proof fn has_own_word(left: Document, right: Document, shift: Int, start: Int, end: Int) {
  require own_count(left, right, shift, start, end) > 0
  decreases end - start
  claim any at in start..end { is_own(left, right, shift, at) }

  if not is_own(left, right, shift, end - 1) { has_own_word(left, right, shift, start, end - 1) }
}

proof fn cores_are_enough(found: [Passage], left: Document, right: Document) {
  require covers_cores(found, left, right), marks_agree(left, right)
  claim covers_all_reuse(found, left, right)

  prove every passage: Passage {
    if is_reuse(left, right, passage) { covers(found, left, right, passage) }
  } by {
    (shift, start, end) = (passage.shift(), passage.left.start, passage.left.end)
    has_own_word(left, right, shift, start, end)
    prove every at in start..end {
      if is_own(left, right, shift, at) {
        any each in found { each.left.start <= at < each.left.end }
      }
    } by {
      word_is_covered(found, left, right, shift, start, end, at)
    }
  }
}

// If no two places start alike, there are no cores, so an empty list would cover all of the reuse.
proof fn reuse_starts_alike(left: Document, right: Document) {
  require share_a_passage(left, right), marks_agree(left, right)
  claim start_alike_somewhere(left, right)

  if not start_alike_somewhere(left, right) { cores_are_enough([], left, right) }
}

spec fn start_alike_somewhere(left: Document, right: Document) -> Bool {
  any start in 0..left.words.size {
    any right_start in 0..right.words.size { starts_alike(left, start, right, right_start) }
  }
}
