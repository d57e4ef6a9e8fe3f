// Generates blogs whose words are known, so that a test needn't ask the program what they are.
import random { Rng }
import ./archive { Archive }
import ./post { Post }
import ./samples { post_on }
import ./words { Span }

// A post, and the words that it was written from, with no case or punctuation.
pub data Known {
  post: Post,
  title: List<Text> = [],
  sentences: List<List<Text>>,
  // Where each word was written in the post's text.
  places: List<Span> = [],
}

pub fn Known.quote(self, run: Span) -> Str {
  @post.text[@places[run.start].start..@places[run.end - 1].end]
}

pub fn pick(edit rng: Rng, choices: [Str]) -> Text { choices[rng.below(choices.size)] }

pub const everyday_words: [Str; 3] = ["the", "never", "dont"]

pub fn word(number: Size) -> Text {
  match number % 12 {
    2 => "café{number}"
    3 => "cafe{number - 1}"  // Only its accent sets this apart from the one before.
    4 => "strasse{number}"
    5 => "{number}000"
    6 => everyday_words[number / 12 % 3]
    7 => "{Char.of(u32(0x4e00 + number)) else panic("that's a Chinese character")}"
    else => "w{number}"
  }
}

// Returns one of the ways to write a word.
pub fn spelled(edit rng: Rng, key: Str) -> Text {
  match rng.below(4) {
    0 => key.replace("nt", "n't").upper_ascii().replace("é", "É")
    1 if key.to_u64() is some(number) => Int(number).with_commas()
    1 => key.replace("nt", "n’t").replace("ss", "ß").replace("é", "e\u{301}")
    else => key
  }
}

fn written(edit rng: Rng, sentences: [List<Text>]) -> (Text, List<Span>) {
  var text = "", places = List<Span>()
  for number, sentence in sentences {
    if number > 0 {
      text.add(pick(edit rng, [". ", "! ", "?” ", "… ", ".\n", "\n"]))
    }

    for at, key in sentence {
      if at > 0 {
        text.add(pick(edit rng, [" ", " ", " ", ", ", "-", " — ", " (", "’ ", "; “"]))
      }

      start = text.size
      text.add(spelled(edit rng, key))
      places.push(Span { start, end: text.size })
    }
  }

  (text + pick(edit rng, ["", ".", "!)"]), places)
}

// Ends sentences at random, so that two posts with the same words have different sentences.
fn in_sentences(edit rng: Rng, keys: [Text]) -> List<List<Text>> {
  var sentences = List<List<Text>>()
  for key in keys {
    if sentences.is_empty() or rng.below(7) == 0 { sentences.push([]) }
    sentences[sentences.size - 1].push(key)
  }

  sentences
}

// What the posts of one blog are made from.
data Habits {
  stories: List<Text>,
  // This is also in the stories, so it may be inside a passage or at either end of one.
  pet_phrase: List<Text>,
  // Its last words may be in the stories too. A post may have just those, or a PS after it.
  sign_off: List<Text>,
  // How likely a post is to have the phrase, and to have the sign-off.
  strength: F64,
}

fn Habits.new(edit rng: Rng) -> Habits {
  variety = [2, 6, 40, 1000, 1000][rng.below(5)]
  stories = List.filled_by(60, _ => word(rng.below(variety)))
  var sign_off = List.filled_by([1, 2, 3, 4, 10][rng.below(5)], _ => word(rng.below(1000)))
  if rng.chance(0.5) {
    size = rng.between(1, min(sign_off.size, 3))
    sign_off.truncate(sign_off.size - size)
    sign_off.extend(stories[rng.below(50)..].first_items(size))
  }

  Habits {
    pet_phrase: stories[rng.below(50)..].first_items(rng.between(1, 6)),
    stories,
    sign_off,
    strength: [0.0, 0.5, 0.7, 1.0][rng.below(4)],
  }
}

fn Habits.sentences(self, edit rng: Rng, longest_piece: Size) -> List<List<Text>> {
  var keys = List<Text>()
  for _ in 0..rng.below(4) {
    keys.extend(@stories[rng.below(@stories.size)..].first_items(rng.between(0, longest_piece)))
  }

  var sentences = in_sentences(edit rng, keys)
  if rng.chance(@strength) {
    sentences.insert(rng.between(0, sentences.size), @pet_phrase)
  }

  if rng.chance(@strength) {
    if sentences.is_empty() or rng.chance(0.5) { sentences.push([]) }
    size = if rng.chance(0.2) { rng.between(1, 3) } else { @sign_off.size }
    sentences[sentences.size - 1].extend(@sign_off.last_items(size))
    if rng.chance(0.2) { sentences.push(@stories[rng.below(50)..].first_items(2)) }
  }

  sentences
}

// There are few of these, so that posts often tie.
fn any_date(edit rng: Rng) -> Text {
  if rng.below(6) == 0 { return "undated" }
  pick(edit rng, ["1969", "2014", "2015", "9999"])
    + pick(edit rng, ["-01-01", "-12-31"])
    + pick(edit rng, ["", " 00:00", " 09:30"])
}

fn blog_of(edit rng: Rng, post_count: Size, storytellers: Size) -> List<Known> {
  habits = Habits.new(edit rng)
  var posts = List.filled_by(post_count + rng.below(2), number => {
    is_draft = number == post_count
    sentences = habits.sentences(edit rng, if is_draft or number < storytellers { 24 } else { 0 })
    title = rng.sample(habits.stories, 2)
    date: Text = if is_draft { "draft" } else { any_date(edit rng) }
    (text, places) = written(edit rng, sentences)
    post = Post {
      ..post_on(date, text),
      name: "{number}.md",
      title: written(edit rng, [title]).0,
      tags: rng.sample(["bee", "bees", "jam"], rng.below(3)).map(tag => copy tag),
    }

    Known { post, title, sentences, places }
  })

  rng.shuffle(edit posts)
  posts
}

// Returns up to a dozen posts that often overlap, in no order. Half of these blogs have a draft.
pub fn small_blog(seed: u64) -> List<Known> {
  var rng = random.new(seed)
  post_count = rng.between(1, 12)
  blog_of(edit rng, post_count, post_count)
}

// Has about as many posts as it takes for one in fifty to be four or five. Most are very short.
pub fn large_blog(seed: u64) -> List<Known> {
  var rng = random.new(seed)
  post_count = [199, 200, 249, 250][rng.below(4)]
  blog_of(edit rng, post_count, 16)
}

// Tells part of a story from memory. Words are dropped, changed and added, and some gaps are about
// as long as a chain allows.
fn from_memory(edit rng: Rng, story: [Text]) -> List<Text> {
  var keys = List<Text>()
  slips = [0.0, 0.15, 0.4][rng.below(3)]
  for key in story[rng.below(story.size / 2)..].first_items(rng.between(8, 24)) {
    if not rng.chance(slips) {
      keys.push(key)
      continue
    }

    match rng.below(5) {
      0 => {}
      1 => keys.push(story[rng.below(story.size)])
      2 => keys.append(List.filled(rng.between(9, 11), pick(edit rng, everyday_words)) + [key])
      else => keys.extend([word(rng.below(1000)), key])
    }
  }

  keys
}

// Returns a few posts that retell one story, among about as many that don't, so that some of its
// words may be in most posts. Half of these blogs have a draft, and half have a long sign-off.
pub fn retold_blog(seed: u64) -> List<Known> {
  var rng = random.new(seed)
  variety = [4, 12, 40, 1000][rng.below(4)]
  story = List.filled_by(30, _ => word(rng.below(variety)))
  sign_off = List.filled_by(12 * rng.below(2), _ => word(rng.below(1000)))
  storytellers = rng.between(2, 4)
  List.filled_by(2 * storytellers - rng.below(2), number => {
    var keys = List<Text>()
    if number < storytellers {
      for _ in 0..rng.between(1, 3) { keys.append(from_memory(edit rng, story)) }
    }

    sentences = in_sentences(edit rng, keys + sign_off)
    date: Text = if number == 0 and rng.chance(0.5) { "draft" } else { any_date(edit rng) }
    (text, places) = written(edit rng, sentences)
    post = Post { ..post_on(date, text), name: "{number}.md", title: "Post {number}" }
    Known { post, sentences, places }
  })
}

// A text to ignore, and the words that it was written from.
pub data Unwanted { typed: Text, keys: List<Text> }

// Returns a few runs of the posts' words, each written anew. Some have a slip in them.
pub fn unwanted_in(posts: [Known], seed: u64) -> List<Unwanted> {
  var rng = random.new(~seed), found = List<Unwanted>()
  texts = posts.map(each => each.sentences.flat_map(keys => keys)).filter(text => text.size > 0)
  for text in rng.sample(texts, min(rng.between(1, 3), texts.size)) {
    var keys = copy text[rng.below(text.size)..].first_items([1, 2, 3, 5, 9, 14][rng.below(6)])
    if rng.chance(0.15) { keys[rng.below(keys.size)] = word(rng.below(1000)) }
    found.push(Unwanted { typed: written(edit rng, in_sentences(edit rng, keys)).0, keys })
  }

  found
}

pub fn archive_of(posts: [Known], unwanted: [Unwanted] = []) -> Archive {
  Archive.new(posts.map(each => each.post), unwanted.map(each => each.typed))
}
