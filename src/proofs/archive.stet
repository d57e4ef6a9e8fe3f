part of archive

// A phrase that marks a word inside a shared run can't reach past the run's unmarked ends, so it
// marks that word in the other post too.
proof fn mark_carries_over(
  documents: [Document],
  left: Document,
  right: Document,
  shift: Int,
  start: Int,
  end: Int,
  word: Int,
) {
  require marks_just_common_phrases(left, documents), marks_just_common_phrases(right, documents)
  require passages.matches(left, right, shift, start, end), start <= word < end
  require left.is_boilerplate[word],
    not left.is_boilerplate[start],
    not left.is_boilerplate[end - 1]
  claim right.is_boilerplate[word + shift]

  prove every first in 0..word + 1 {
    every after in word + 1..left.words.size + 1 {
      if after - first <= 4 and is_phrase_of_most(left.words[first..after], documents) {
        right.is_boilerplate[word + shift]
      }
    }
  } by {
    prove left.words[first..after] == right.words[first + shift..after + shift]
  }
}

proof fn marks_agree(documents: [Document], left: Document, right: Document) {
  require marks_just_common_phrases(left, documents), marks_just_common_phrases(right, documents)
  claim passages.marks_agree(left, right)

  prove every start in 0..left.words.size {
    every right_start in 0..right.words.size {
      every end in 0..left.words.size + 1 {
        passages.marks_agree_in(left, right, start, right_start, end)
      }
    }
  } by {
    shift = right_start - start
    if passages.matches(left, right, shift, start, end)
        and passages.is_own(left, right, shift, start)
        and passages.is_own(left, right, shift, end - 1) {
      prove every word in start..end {
        left.is_boilerplate[word] == right.is_boilerplate[word + shift]
      } by {
        if left.is_boilerplate[word] {
          mark_carries_over(documents, left, right, shift, start, end, word)
        }

        if right.is_boilerplate[word + shift] {
          mark_carries_over(documents, right, left, -shift, right_start, end + shift, word + shift)
        }
      }
    }
  }
}
