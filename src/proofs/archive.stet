part of archive

// Says that counting `posts` is the same as counting the documents that aren't the draft.
spec fn count_alike(posts: [Wording], documents: [Document]) -> Bool {
  posts.size == documents.count(text => not text.post.is_draft)
    and every run: List<Word> { count_run_alike(posts, documents, run) }
}

spec fn count_run_alike(posts: [Wording], documents: [Document], run: [Word]) -> Bool {
  posts.count(each => boilerplate.has_as_phrase(each.words, each.sentences, run))
      == documents.count(
        text => not text.post.is_draft
          and boilerplate.has_as_phrase(text.words, text.sentences, run)
      )
    and posts.count(each => boilerplate.has_as_sentence(each.words, each.sentences, run))
      == documents.count(
        text => not text.post.is_draft
          and boilerplate.has_as_sentence(text.words, text.sentences, run)
      )
    and posts.count(each => boilerplate.ends_with(each.words, run))
      == documents.count(text => not text.post.is_draft and boilerplate.ends_with(text.words, run))
}

proof fn counts_agree(parsed: [Parsed], documents: [Document]) {
  require documents.size == parsed.size
  require every id, text in documents {
    text.post == parsed[id].post
      and text.words == parsed[id].wording.words
      and text.sentences == parsed[id].wording.sentences
  }

  claim count_alike(
    parsed.filter(each => not each.post.is_draft).map(each => each.wording),
    documents,
  )
}

proof fn marks_are_right(common: Boilerplate, posts: [Wording], documents: [Document]) {
  require count_alike(posts, documents)
  require every run: List<Word> {
    if run.size > 0 { common.has(run) == boilerplate.is_phrase_of_most(run, posts) }
  }

  require every run: List<Word> {
    common.has_ending(run) == boilerplate.is_ending_of_most(run, posts)
  }

  require every text in documents {
    every word, is_marked in text.is_discounted {
      is_marked == (text.is_ignored[word] or common.covers(text.words, word))
    }
  }

  claim every text in documents { has_right_discounts(text, documents) }

  prove every run: List<Word> {
    boilerplate.is_ending_of_most(run, posts) == is_ending_of_most(run, documents)
  }

  prove every run: List<Word> {
    boilerplate.is_mere_tail(run, posts) == is_mere_tail(run, documents)
  }

  prove every run: List<Word> {
    if run.size > 0 { common.has(run) == is_phrase_of_most(run, documents) }
  }
}

// A run of four words is never taken for a mere tail, since no longer ending is counted.
proof fn common_text_is_marked(text: Document, documents: [Document]) {
  require has_right_discounts(text, documents)
  claim marks_common_text(text, documents)

  prove every at in 0..text.words.size - 3 {
    if is_in_most_posts(text.words[at..at + 4], documents) {
      every word in at..at + 4 { text.is_discounted[word] }
    }
  } by {
    prove is_boilerplate_run(text.words, at, at + 4, documents)
  }
}

// A phrase that marks a word inside a shared run can't reach past the run's unmarked ends, so it
// marks that word in the other post too. An ending would reach past them. Ignored text is
// like a phrase.
proof fn mark_carries_over(
  documents: [Document],
  ignored: [Ignored],
  left: Document,
  right: Document,
  shift: Int,
  start: Int,
  end: Int,
  word: Int,
) {
  require has_right_discounts(left, documents), has_right_discounts(right, documents)
  require left.ignores_just(ignored), right.ignores_just(ignored)
  require passages.matches(left, right, shift, start, end), start <= word < end
  require left.is_discounted[word], not left.is_discounted[start], not left.is_discounted[end - 1]
  claim right.is_discounted[word + shift]

  prove every each in ignored {
    every first in 0..word + 1 {
      if word < first + each.words.size and runs.occurs_at(left.words, each.words, first) {
        right.is_ignored[word + shift]
      }
    }
  } by {
    prove runs.occurs_at(right.words, each.words, first + shift)
  }

  prove every first in 0..word + 1 {
    every after in word + 1..left.words.size + 1 {
      if after - first <= 4 and is_boilerplate_run(left.words, first, after, documents) {
        right.is_discounted[word + shift]
      }
    }
  } by {
    prove is_boilerplate_run(right.words, first + shift, after + shift, documents)
  }
}

proof fn marks_agree(documents: [Document], ignored: [Ignored], left: Document, right: Document) {
  require has_right_discounts(left, documents), has_right_discounts(right, documents)
  require left.ignores_just(ignored), right.ignores_just(ignored)
  claim passages.marks_agree(left, right)

  prove every start in 0..left.words.size {
    every right_start in 0..right.words.size {
      every end in 0..left.words.size + 1 {
        passages.marks_agree_in(left, right, start, right_start, end)
      }
    }
  } by {
    shift = right_start - start
    if passages.matches(left, right, shift, start, end)
        and passages.is_own(left, right, shift, start)
        and passages.is_own(left, right, shift, end - 1) {
      prove every word in start..end {
        left.is_discounted[word] == right.is_discounted[word + shift]
      } by {
        if left.is_discounted[word] {
          mark_carries_over(documents, ignored, left, right, shift, start, end, word)
        }

        if right.is_discounted[word + shift] {
          mark_carries_over(
            documents,
            ignored,
            right,
            left,
            -shift,
            right_start,
            end + shift,
            word + shift,
          )
        }
      }
    }
  }
}

proof fn chains_go_both_ways(posts: Archive, left: PostId, right: PostId) {
  claim if posts.are_chained(left, right) { posts.are_chained(right, left) }

  prove every chain: Chain {
    if posts.is_chain(left, right, chain) {
      posts.is_chain(right, left, Chain { left: chain.right, right: chain.left })
    }
  }
}
