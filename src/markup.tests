// Generates Markdown or HTML in which every word that a reader would see is known.
import random { Rng }
import ./generated { pick, spelled, word }
import ./prose { Prose }
import ./words

// In these templates, "@" stands for a word that a reader sees, "§" for some words and inline
// markup, and "¶" for some blocks. A reader sees no other word.
pub data Grammar { inline: [Str], blocks: [Str], between_blocks: Str }

pub data Sample { source: Text = "", words: List<Text> = [] }

const max_nesting = 4

fn Sample.add(edit self, edit rng: Rng, grammar: Grammar, template: Str, depth: Int) {
  for char in template.chars {
    match char {
      '§' | '¶' if depth < max_nesting => for count in 0..rng.between(1, 3) {
        if count > 0 {
          @source.add(if char == '¶' { grammar.between_blocks } else { " " })
        }

        inner = pick(edit rng, if char == '¶' { grammar.blocks } else { grammar.inline })
        @add(edit rng, grammar, inner, depth + 1)
      }
      '@' | '§' | '¶' => {
        key = word(@words.size)
        @source.add(spelled(edit rng, key))
        @words.push(key)
      }
      else => @source.push_char(char)
    }
  }
}

pub fn Grammar.sample(self, seed: u64) -> Sample {
  var rng = random.new(seed), sample = Sample {}
  sample.add(edit rng, self, "¶{@between_blocks}¶", 0)
  sample
}

pub fn words_in(found: Prose) -> List<Text> {
  words.keys("{found.title else ""} {found.paragraphs.join(" ")}")
}
