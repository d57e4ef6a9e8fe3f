// Narrows the list of posts by word, tag and year.
import ./archive { Archive }
import ./document { Document, PostId }
import ./words { Vocabulary }

// A post has to match every part that's set.
pub data Filter {
  // As `words.keys` gives them.
  words: List<Text> = [],
  tag: Text? = none,
  year: Int? = none,
}

fn mentions(text: Document, vocabulary: Vocabulary, key: Str) -> Bool {
  (vocabulary.find(key) is some(word) and text.words.has(word))
    or words.keys(text.post.title).has(key)
}

fn Filter.matches(self, text: Document, vocabulary: Vocabulary) -> Bool {
  if @year is not none and text.post.year() != @year { return false }
  if @tag is some(tag) and not text.post.tags.has(tag) { return false }
  @words.all(key => mentions(text, vocabulary, key))
}

// Returns the posts that match, with the newest first.
pub fn Filter.apply(self, posts: Archive) -> List<PostId> {
  claim every id, text in posts.documents {
    result.has(id)
      == ((@year is none
          or (text.post.published is some(published) and @year == some(published.date.year)))
        and (@tag is none or (@tag is some(tag) and text.post.tags.has(tag)))
        and every key in @words {
          words.tokens(text.post.text).any(token => token.key == key)
            or words.tokens(text.post.title).any(token => token.key == key)
        })
  }

  claim every id in result { id < posts.documents.size }
  claim every at in 1..result.size { result[at - 1] > result[at] }

  var found = List<PostId>()
  for id, text in reverse posts.documents {
    invariant every each in found { each >= id }

    // The vocabulary has a number for each word of the text, and no two words share one.
    prove every key in @words {
      mentions(text, posts.vocabulary, key)
        == (words.tokens(text.post.text).any(token => token.key == key)
          or words.tokens(text.post.title).any(token => token.key == key))
    }

    if @matches(text, posts.vocabulary) { found.push(id) }
  }

  found
}

// A line of a menu, and the filter that choosing it would give.
pub data Choice { label: Text, filter: Filter, post_count: Int }

// Returns "any", and then the tags of the posts that match the rest of the filter.
pub fn Filter.tag_choices(self, posts: Archive) -> List<Choice> {
  wider = Filter { ..self, tag: none }
  ids = wider.apply(posts)
  groups = ids.flat_map(id => posts.post(id).tags).sorted().group_by(tag => tag)
  [Choice { label: "any", filter: wider, post_count: ids.size }]
    + groups.map((tag, group) => Choice {
      label: tag,
      filter: Filter { ..self, tag },
      post_count: group.size,
    })
}

// The same for years, with the latest first.
pub fn Filter.year_choices(self, posts: Archive) -> List<Choice> {
  wider = Filter { ..self, year: none }
  ids = wider.apply(posts)
  groups = ids.filter_map(id => posts.post(id).year()).group_by(year => year)
  [Choice { label: "any", filter: wider, post_count: ids.size }]
    + groups.map((year, group) => Choice {
      label: "{year}",
      filter: Filter { ..self, year },
      post_count: group.size,
    })
}
