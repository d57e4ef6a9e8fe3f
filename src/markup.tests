// Generates Markdown or HTML in which every word that a reader would see is known.
import random { Rng }
import ./generated { pick, spelled, word }
import ./prose { Prose }
import ./words

// In these templates, "@" stands for a word that a reader sees, "§" for some words and inline
// markup, and "¶" for some blocks. A reader sees no other word.
pub data Grammar { inline: [Str], blocks: [Str], between_blocks: Str }

// WordPress's picture markup, and what only looks like it, for both Markdown and HTML.
pub const picture_markup: List<Str> = [
  `@[gallery ids="1,2" link=no]@`,
  "@ [gallery\n  size='no no'\n  columns=2 /] @",
  "@[gallery\u{a0}data-no=“no”]@",
  `@[caption id="no" alt="no [no] no"]§[/caption]@`,
  `[caption width=640]<a href="/no"><img src="no.png"></a>@[/caption](@)`,
  "@[/caption][@ @]",
  "[@ @=@]",
]

// A reader sees all of the words in these.
pub const like_picture_markup: List<Str> = [
  "[caption this one yourself]",
  "[gallery]",
  "[gallery of a=b]",
  "[gallery a = b]",
  "[gallery a=]",
  "[gallery =b]",
  "[captions a=b]",
  "[galleryids=1]",
  "[/gallery]",
  "[/caption too]",
  "[gallery a=b and so on",
  "[gallery a=b and so [laughs] on",
]

pub data Sample { source: Text = "", words: List<Text> = [] }

const max_nesting = 4

fn Sample.add(edit self, edit rng: Rng, grammar: Grammar, template: Str, depth: Int) {
  for char in template.chars {
    match char {
      '§' | '¶' if depth < max_nesting => for count in 0..rng.between(1, 3) {
        if count > 0 {
          @source.add(if char == '¶' { grammar.between_blocks } else { " " })
        }

        inner = pick(edit rng, if char == '¶' { grammar.blocks } else { grammar.inline })
        @add(edit rng, grammar, inner, depth + 1)
      }
      '@' | '§' | '¶' => {
        key = word(@words.size)
        @source.add(spelled(edit rng, key))
        @words.push(key)
      }
      else => @source.push_char(char)
    }
  }
}

pub fn Grammar.sample(self, seed: u64) -> Sample {
  var rng = random.new(seed), sample = Sample {}
  sample.add(edit rng, self, "¶{@between_blocks}¶", 0)
  sample
}

pub fn words_in(found: Prose) -> List<Text> {
  words.keys("{found.title else ""} {found.paragraphs.join(" ")}")
}
