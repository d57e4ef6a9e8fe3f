// Reads the fields at the top of a post: YAML between lines of "---", TOML between lines of "+++",
// or bare "Name: value" lines. It knows just enough of each for titles, dates, flags and lists of
// tags.
import ./front_matter/bare_lines
import ./front_matter/comments
import ./front_matter/field_lines { unindented }
import ./front_matter/field_names { Field, cut_simple_name, has_any_name }
import ./front_matter/quotes { unquoted }
import ./front_matter/syntax { Syntax }

pub type FrontMatter { fields: Map<Text, Value>, pub readonly body: Str }

// `items` has those of a YAML list that has a line for each.
data Value { text: Text, items: List<Text> = [] }

// A value may go on over several lines. If a name comes again, the first wins.
fn fields_of(lines: [Str]) -> Map<Text, Value> {
  var fields = Map<Text, Value>(), current: Text? = none
  for line in lines {
    if cut_simple_name(line) is some((name, text)) and not fields.has(name) {
      fields[name] = Value { text: if text is ">" | ">-" | "|" | "|-" { "" } else { text } }
      current = name
    } else if has_any_name(line) {
      current = none
    } else if current is some(name) and edit fields.get(name) is some(value) {
      more = line.trim()
      if more is "" | "-" { continue }
      if value.text.is_empty() and more.strip_prefix("- ") is some(item) {
        value.items.push(item)
      } else if edit value.items.last() is some(item) {
        item.add(" {more}")
      } else {
        value.text.add(" {more}")
      }
    }
  }

  fields
}

// Leaves out the tables that aren't about the post itself, such as a photo's or its author's.
fn own_toml(lines: [Str]) -> List<Str> {
  var own = List<Str>(), is_own = true
  for indented in lines {
    line = indented.trim()
    if line.starts_with("[") {
      is_own = line.replace(`"`, "").replace("'", "") is "[taxonomies]" | "[params]" | "[extra]"
    } else if is_own {
      own.push(line)
    }
  }

  own
}

// Returns the leading lines that pass a test, and the text after them.
fn lines_while(source: Str, belongs: fn(Str) -> Bool) -> (List<Str>, Str) {
  var lines = List<Str>(), rest = source
  while rest.cut('\n') is (line, some(after)) and belongs(line) {
    lines.push(line)
    rest = after
  }

  (lines, rest)
}

// Returns the lines from an opening fence to a closing one, and the text after that.
fn between_fences(source: Str, syntax: Syntax) -> (List<Text>, Str)? {
  (first_line, some(inside)) = source.cut('\n') else return none
  if first_line.trim() != syntax.fence { return none }
  (lines, rest) = field_lines.before_fence(inside, syntax)
  if syntax.after_fence(rest) is some(body)
      and (syntax is :toml or not has_prose(unindented(lines))) {
    return (lines, body)
  }

  // A quote that was left open may have been paired with one in the story.
  (as_written, fence) = lines_while(inside, line => syntax.after_fence(line) is none)
  (as_written.map(line => copy line), try syntax.after_fence(fence))
}

// After a blank line, YAML has only a field, an item, a comment, an indent or the end of a value.
fn has_prose(lines: [Str]) -> Bool {
  lines.split_where(line => line.is_blank()).any(paragraph => {
    line = paragraph.first() else return false
    line[0] is not ' ' | '\t' | '-' | '#' and line.trim().size > 1 and not has_any_name(line)
  })
}

fn yaml_fields(source: Str) -> FrontMatter? {
  (indented, body) = try between_fences(source, :yaml)
  lines = unindented(indented)
  fields = fields_of(lines.map(line => comments.removed_from_line(line)))

  // A line of dashes is also a rule between two parts of a story.
  if fields.is_empty() or has_prose(lines) { none } else { FrontMatter { fields, body } }
}

fn toml_fields(source: Str) -> FrontMatter? {
  (lines, body) = try between_fences(source, :toml)
  FrontMatter {
    fields: fields_of(own_toml(lines.map(line => comments.removed_from_line(line)))),
    body,
  }
}

fn bare_fields(source: Str) -> FrontMatter? {
  (lines, body) = bare_lines.cut(source)
  matter = FrontMatter { fields: fields_of(lines), body }
  is_told = Field.all.any(field => field.tells_bare_lines and matter.value(field) is not none)
  if is_told or matter.is_unpublished() { matter } else { none }
}

pub fn read(source: Str) -> FrontMatter {
  top = source.trim_start()
  yaml_fields(top)
    else toml_fields(top)
    else bare_fields(top)
    else FrontMatter { fields: Map(), body: source }
}

fn FrontMatter.value(self, field: Field) -> read Value? { @fields.get(field.name) }

// Returns none if the field is missing or empty.
pub fn FrontMatter.get(self, field: Field) -> Text? {
  value = unquoted((try @value(field)).text)
  if value.is_empty() { none } else { value }
}

fn FrontMatter.says(self, field: Field, flag: Str) -> Bool {
  @value(field) is some(value)
    and unquoted(comments.removed_from_flag(value.text)).equals_no_case_ascii(flag)
}

pub fn FrontMatter.is_unpublished(self) -> Bool {
  @says(:draft, "true") or @says(:published, "false")
}

const brackets = ascii_set("[] ")

fn FrontMatter.list(self, field: Field) -> List<Text> {
  value = @value(field) else return []
  items = quotes.split_outside(value.text.trim_chars(brackets), ",").map(unquoted)
  (items + value.items.map(item => unquoted(item))).filter(item => not item.is_empty())
}

pub fn FrontMatter.tags(self) -> List<Text> {
  Field.all.filter(field => field.holds_tags).flat_map(field => @list(field))
}
