// Splits Markdown into headings and paragraphs, and says which of their lines are indented code.
import ./link_targets
import ./verbatim

// Each item of a list is a block too. A line of code may have other lines straight below it, but
// never above it.
pub data Block { code: Text = "", prose: Text = "", is_heading: Bool = false }

fn Block.is_empty(self) -> Bool { @code.is_empty() and @prose.is_empty() }

fn Block.add(edit self, text: Str, is_code: Bool) {
  if is_code { @code.add(text) } else { @prose.add(text) }
}

// A gap is a line that's blank, a rule or a link's definition.
type Line = gap | underline | heading(Str) | item(Str) | continuation(Str)

// `is_in_paragraph` says that the line before was part of a paragraph, and not of a list.
fn classify(source: Str, is_in_paragraph: Bool) -> Line {
  line = verbatim.line_content(source)
  if link_targets.defined_name(line) is not none { return :gap }
  if line.bytes.all(byte => byte is '-' | '*' | '_' | ' ') { return :gap }
  if line.bytes.all(byte => byte == '=') { return :underline }

  (marker, some(text)) = line.cut(' ') else return :continuation(line)
  if marker.bytes.all(byte => byte == '#') { return :heading(text.trim_suffix(" {marker}")) }
  if is_list_marker(marker, is_in_paragraph) { :item(text) } else { :continuation(line) }
}

// A wrapped line that begins "12. " or "1984. " has the end of a sentence there.
fn is_list_marker(marker: Str, is_in_paragraph: Bool) -> Bool {
  if marker is "-" | "*" | "+" { return true }
  number = marker.strip_suffix(".") else marker.strip_suffix(")") else return false
  if is_in_paragraph { number == "1" } else { number.size <= 2 and number.to_u64() is not none }
}

// As in a list's item, the paragraphs that are indented after this aren't code.
fn starts_footnote(line: Str) -> Bool {
  line.starts_with("[^") and line.cut(']').1?.get(0) == some(':')
}

type Splitter {
  finished: List<Block> = [],
  current: Block = Block {},
  // The current block is an item, or one of an item's later paragraphs.
  is_in_item: Bool = false,
  // A list or a footnote is still open, so an indent doesn't make code.
  is_in_list: Bool = false,
}

fn Splitter.finish_block(edit self, is_heading: Bool = false) {
  if not @current.is_empty() {
    @finished.push(Block { ..replace(edit @current, Block {}), is_heading })
  }
}

// A list goes on until a block begins at the margin.
fn Splitter.follow_list(edit self, source: Str, starts_item: Bool) {
  if starts_item or starts_footnote(source) {
    @is_in_list = true
  } else if @current.is_empty() and source.get(0) is some(first) and not first.is_space() {
    @is_in_list = false
  }
}

fn Splitter.add_line(edit self, source: Str) {
  line = classify(source, is_in_paragraph: not @current.is_empty() and not @is_in_item)
  is_code = verbatim.has_code_indent(source) and @current.prose.is_empty() and not @is_in_list
  @follow_list(source, starts_item: line is :item(_) and not is_code)
  match line {
    :gap => @finish_block()
    :underline => @finish_block(is_heading: true)
    :heading(text) => {
      @finish_block()
      @current.add(text, is_code)
      @finish_block(is_heading: true)
    }
    :item(text) => {
      @finish_block()
      @is_in_item = true
      @current.add(text, is_code)
    }
    :continuation(text) => {
      // An item's later paragraphs are indented.
      if @current.is_empty() { @is_in_item = source.get(0) is some(' ' | '\t') }
      @current.add("\n{text}", is_code)
    }
  }
}

pub fn split(lines: [Str]) -> List<Block> {
  var splitter = Splitter {}
  for line in lines { splitter.add_line(line) }
  splitter.finish_block()
  splitter.finished
}
