// Follows README.md's examples on the blog in sample/.
import ./archive { Archive }
import ./keyboard { check_counts, check_shows, escape, screen }
import ./post { Post }
import ./samples { kept }

const files = embed "../sample/posts/"
const draft: Str = embed "../sample/draft.md"

fn sample_blog(ignored: [Text] = []) -> Archive {
  posts = files.map(((name, bytes)) => Post.parse(name, :markdown, bytes.utf8_lossy()))
  Archive.new(posts + [Post.parse("draft.md", :markdown, draft).into_draft()], ignored)
}

test "checking the sample's draft shows what README.md says" {
  posts = sample_blog()
  check_counts(screen(posts), 4, 1, 4)
  check_shows(screen(posts), ["Telling the bees", "1 passage, 32 words"])
  check_shows(screen(posts, "\r\r"), [
    "First appearance: 2017-06-11  Telling the bees",
    "Part of it is older: 2014-04-06  The first hive",
  ])
  check_shows(screen(posts, "\r\r{escape}{escape}\t\r\r"), ["Earliest telling: 2016-02-14"])
}

test "ignoring a sentence leaves out the post that shared only that" {
  check_counts(screen(sample_blog([kept])), 3, 1, 4)
  expect not screen(sample_blog([kept])).text().contains("The first hive")
}
