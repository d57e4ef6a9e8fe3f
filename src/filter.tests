import random
import ./generated { archive_of, small_blog, spelled }
import ./model { Model }
import ./post { Post }
import ./samples { post_on }

fn garden() -> Archive {
  Archive.new([
    Post { ..post_on("2014-12-31", "The bee's knees."), tags: ["hives", "family"] },
    Post { ..post_on("2015-01-01", "I have been ill."), title: "Honey", tags: ["family"] },
    Post { ..post_on("2015-06-01", "One BEE, no honey."), tags: ["hives"] },
    post_on("draft", "A bee."),
  ])
}

fn with_words(typed: Str) -> List<PostId> { Filter { words: words.keys(typed) }.apply(garden()) }

test "no filter lists everything, with the newest first" {
  expect with_words(each("", " ? ")) == [3, 2, 1, 0]
}

test "every word has to be there whole, in the text or the title" {
  expect with_words("Bee") == [3, 2] and with_words("bees") == [0]
  expect with_words("honey") == [2, 1] and with_words("honey, bee") == [2]
  expect with_words("wasp").is_empty()
}

test "a word, a tag and a year narrow the list together" {
  expect Filter { year: 2015 }.apply(garden()) == [2, 1]
  expect Filter { tag: "hives" }.apply(garden()) == [2, 0]
  expect Filter { words: ["honey"], tag: "family", year: 2015 }.apply(garden()) == [1]
}

test "a menu offers what the rest of the filter leaves, and says how many posts each has" {
  current = Filter { tag: "hives", year: 2015 }
  (tags, years) = (current.tag_choices(garden()), current.year_choices(garden()))
  expect tags.map(choice => choice.label) == ["any", "family", "hives"]
  expect years.map(choice => choice.label) == ["any", "2015", "2014"]
  expect (tags + years).all(choice => choice.filter.apply(garden()).size == choice.post_count)
}

test "a filter lists the posts that were written with its words, however they're typed" (
  seed: u64,
) {
  written = small_blog(seed)
  (posts, slow) = (archive_of(written), Model.new(written))
  var rng = random.new(seed)
  source = rng.below(written.size)
  wanted = rng.sample(slow.words[source] + slow.posts[source].title + ["w"], rng.below(4))
  typed = wanted.map(key => spelled(edit rng, key)).join(", ")
  tag: Text? = each(none, some("bee"))
  year: Int? = each(none, some(2015))
  current = Filter { words: words.keys(typed), tag, year }
  matching = slow.ids_where(id => {
    known = slow.posts[id]
    wanted.all(key => (slow.words[id] + known.title).has(key))
      and (tag is none or known.post.tags.has("bee"))
      and (year is none or known.post.published?.date.year == year)
  })

  expect current.apply(posts) == matching.reversed()
  for choice in current.tag_choices(posts) + current.year_choices(posts) {
    expect choice.filter.apply(posts).size == choice.post_count
  }
}
