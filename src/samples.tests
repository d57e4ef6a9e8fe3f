// Small blogs for the other tests.
import ./archive { Archive }
import ./dates
import ./post { Post }

pub const story = "my grandmother kept her bees behind the old chapel"

// `date` may also be "undated" or "draft".
pub fn post_on(date: Str, text: Str) -> Post {
  Post {
    name: date,
    title: date,
    published: dates.from_field(date),
    text,
    is_draft: date == "draft",
  }
}

// Has a post for each year from 2001, so that a text's position is its id.
pub fn blog(texts: [Text]) -> Archive {
  Archive.new(List.filled_by(texts.size, id => post_on("{2001 + id}-01-01", texts[id])))
}

// Adds enough empty posts that nothing in these is in most posts.
pub fn padded_blog(texts: [Text]) -> Archive { blog(texts + List.filled(texts.size, Text())) }
