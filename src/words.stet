// Splits text into words, and says when two of them are the same word.
import unicode

// A range of bytes in a text, or of positions in a list of words.
pub data Span { start: Size, end: Size } where start <= end

pub fn Span.size(self) -> Size { @end - @start }

pub data Token {
  // The word without its case or punctuation. Two words are the same if their keys are.
  key: Text,
  bytes: Span,
  starts_sentence: Bool,
}

// Ends a sentence that has no stop, inside a paragraph. It's one byte, and is shown as a space.
const sentence_break_char: Char = '\x0b'
pub const sentence_break: Text = "{sentence_break_char}"

// What a character does to the word that's being read.
type Role =
  | letter
  | ideograph  // A word by itself, since Chinese and Japanese have no spaces.
  | silent     // Neither part of a word nor the end of one, as in "don't".
  | separator
  | sentence_end

fn role(char: Char) -> Role {
  match char {
    'a'..='z' | 'A'..='Z' | '0'..='9' => :letter
    '\'' | '’' | '‘' | 'ʼ' => :silent
    '.' | '!' | '?' | '…' | '。' | '！' | '？' | '\n' | words.sentence_break_char => :sentence_end
    _ if Int(char) < 128 => :separator
    '\u{200b}' => :separator  // A zero-width space.
    _ if unicode.is_default_ignorable(char) => :silent
    _ if unicode.category(char).label.get(0) is not some('L' | 'M' | 'N') => :separator
    _ if unicode.script(char) is :han | :hiragana => :ideograph
    else => :letter
  }
}

// Returns true for the comma in "1,000".
fn is_digit_comma(text: Str, at: Int) -> Bool {
  text.get(at) == some(',')
    and text.get(at - 1) is some('0'..='9')
    and text.get(at + 1) is some('0'..='9')
}

fn key_of(word: Str) -> Text {
  var letters = ""
  for char in word.chars {
    if role(char) is :letter | :ideograph { letters.push_char(char) }
  }

  if letters.is_ascii() { return letters.lower_ascii() }
  unicode.nfc(unicode.fold_full(unicode.nfd(letters)))
}

// Returns where the word that starts at this byte ends.
fn word_end(text: Str, start: Size) -> Size {
  var end = start
  for (offset, char) in unicode.char_indices(text[start..]) {
    after = start + offset + char.utf8_size()
    match role(char) {
      :letter => end = after
      :ideograph => return if offset == 0 { after } else { end }
      :silent => {}
      :separator | :sentence_end => if not is_digit_comma(text, start + offset) { break }
    }
  }

  end
}

pub fn tokens(text: Str) -> List<Token> {
  // A word's bytes hold that word, and come after those of the one before.
  claim every token in result {
    text.slice(token.bytes.start, token.bytes.end) is some(written) and key_of(written) == token.key
  }

  claim every at in 1..result.size { result[at - 1].bytes.end <= result[at].bytes.start }

  var found = List<Token>(), end: Size = 0, starts_sentence = true
  for (start, char) in unicode.char_indices(text) {
    invariant if found.last() is some(last) { last.bytes.end == end }

    if start < end { continue }
    match role(char) {
      :letter | :ideograph => {
        end = word_end(text, start)
        found.push(Token {
          key: key_of(text[start..end]),
          bytes: Span { start, end },
          starts_sentence,
        })

        starts_sentence = false
      }
      :sentence_end => starts_sentence = true
      :silent | :separator => {}
    }
  }

  found
}

pub fn keys(text: Str) -> List<Text> { tokens(text).map(token => token.key) }

// This reads no further than it has to, so it's much quicker than counting the tokens.
pub fn are_fewer_than(count: Size, text: Str) -> Bool {
  var found = 0, end: Size = 0
  for (start, char) in unicode.char_indices(text) {
    if found == count { break }
    if start >= end and role(char) is :letter | :ideograph {
      end = word_end(text, start)
      found += 1
    }
  }

  found < count
}

// A word's number in a Vocabulary.
pub type Word = distinct u32

// A text as numbered words, which are quick to compare.
pub data Wording {
  words: List<Word> = [],
  // Where each word is in the text.
  bytes: List<Span> = [],
  // The words of each sentence.
  sentences: List<Span> = [],
}

spec fn is_sentence(found: [Token], span: Span) -> Bool {
  span.start < span.end <= found.size
    and (span.end == found.size or found[span.end].starts_sentence)
    and every at in span.start..span.end { found[at].starts_sentence == (at == span.start) }
}

pub spec fn are_sentences(found: [Token], spans: [Span]) -> Bool {
  (every span in spans { is_sentence(found, span) }) and every at, token in found {
    if token.starts_sentence {
      any span in spans { span.start == at }
    }
  }
}

pub type Vocabulary { numbers: Map<Text, Word> = Map(), pub readonly spellings: List<Text> = [] }
  // No two words have the same number.
  claim every key, word in @numbers { Int(word) < @spellings.size and @spellings[Int(word)] == key }

// Says that `words` has the number of each of these tokens.
pub spec fn Vocabulary.gives(self, found: [Token], words: [Word]) -> Bool {
  words.size == found.size
    and every at, token in found { @numbers.get(token.key) == some(words[at]) }
}

pub spec fn Vocabulary.extends(self, earlier: Vocabulary) -> Bool {
  every key, word in earlier.numbers { @numbers.get(key) == some(word) }
}

pub fn Vocabulary.new() -> Vocabulary { Vocabulary {} }

pub fn Vocabulary.spelling(self, word: Word) -> Str { @spellings[Int(word)] }

pub fn Vocabulary.spell_all(self, words: [Word]) -> Text {
  words.map(word => @spelling(word)).join(", ")
}

pub fn Vocabulary.find(self, key: Str) -> Word? { @numbers.get(key) }

fn Vocabulary.number(edit self, key: Str) -> Word {
  claim @find(key) == some(result) and @extends(old self)

  if @find(key) is some(known) { return known }
  word = Word(u32(@spellings.size))
  @numbers[key] = word
  @spellings.push(key)
  word
}

// Splits a text into words, and numbers those that are new.
pub fn Vocabulary.read(edit self, text: Str) -> Wording {
  claim @gives(tokens(text), result.words) and @extends(old self)
  claim result.bytes == tokens(text).map(token => token.bytes)
  claim are_sentences(tokens(text), result.sentences)

  var wording = Wording {}
  found = tokens(text)
  for at, token in found {
    invariant every span in wording.sentences { is_sentence(found[..at], span) }
    invariant every number, span in wording.sentences {
      (span.end == at) == (number == wording.sentences.size - 1)
    }

    invariant every done in 0..at {
      if found[done].starts_sentence {
        any span in wording.sentences { span.start == done }
      }
    }

    wording.words.push(@number(token.key))
    wording.bytes.push(token.bytes)
    if token.starts_sentence { wording.sentences.push(Span { start: at, end: at }) }
    wording.sentences[wording.sentences.size - 1].end = at + 1
  }

  wording
}
