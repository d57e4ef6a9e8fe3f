// Small blogs for the other tests.
import random
import ./archive { Archive }
import ./dates
import ./post { Post }

pub const story = "my grandmother kept her bees behind the old chapel"

pub const kept = "My grandmother kept her bees behind the chapel at Llanfair."
pub const gate = "Thanks for reading, and mind the gate on your way out."

pub const bees: Text =
  "My grandmother kept her bees behind the chapel at Llanfair, and on the morning my "
    + "grandfather died she walked up in her slippers and knocked on each hive with the door key."

pub const again: Text =
  "My gran kept her bees behind the chapel in Llanfair, and on the morning my "
    + "grandad died she walked up in her old slippers and knocked on every hive with the door key."

pub const fruit = "Quince, medlar, damson, sloe, rowan, elder, hazel, walnut."
pub const more = "Quince and medlar and damson and sloe and rowan and elder and hazel and walnut."

// `date` may also be "undated" or "draft".
pub fn post_on(date: Str, text: Str) -> Post {
  Post {
    name: date,
    title: date,
    published: dates.from_field(date),
    text,
    is_draft: date == "draft",
  }
}

pub fn titled(title: Str, date: Str, text: Str) -> Post { Post { ..post_on(date, text), title } }

// Returns nine posts from 2020 that share no word, apart from `ending`.
pub fn unrelated_posts(ending: Str = "") -> List<Post> {
  List.filled_by(
    9,
    day => titled("U{day}", "2020-01-0{day + 1}", "Nothing{day} happened{day}.{ending}"),
  )
}

// Has a post for each year from 2001, so that a text's position is its id.
pub fn blog(texts: [Text], ignored: [Text] = []) -> Archive {
  Archive.new(List.filled_by(texts.size, id => post_on("{2001 + id}-01-01", texts[id])), ignored)
}

// Adds enough empty posts that nothing in these is in most posts.
pub fn padded_blog(texts: [Text], ignored: [Text] = []) -> Archive {
  blog(texts + List.filled(texts.size, Text()), ignored)
}

// Returns posts that are pasted together from pieces of one text, so that they often overlap. That
// text may be very repetitive.
pub fn overlapping_texts(seed: u64) -> List<Text> {
  var rng = random.new(seed)
  variety = [2, 6, 40, 1000][rng.below(4)]
  source = List.filled_by(60, _ => "w{rng.below(variety)}")
  List.filled_by(2 + rng.below(7), _ => {
    pieces = List.filled_by(
      rng.below(4),
      _ => source[rng.below(source.size)..].first_items(rng.below(20)).join(" "),
    )
    pieces.join(" ")
  })
}
