// Reads the fields at the top of a post: YAML between lines of "---", TOML between lines of "+++",
// or bare "Name: value" lines. It knows just enough of each for titles,
// dates and lists of tags.

pub type FrontMatter { fields: Map<Text, Text>, pub readonly body: Str }

const separators = ascii_set(":=")
const name_bytes = ascii_set_where(byte => byte is 'a'..='z' | 'A'..='Z' | '0'..='9' | '_' | '-')

fn field(line: Str) -> (Text, Str)? {
  at = try line.find_in(separators)
  name = line[..at].trim_end()
  if name.is_empty() or name.skip(0, name_bytes) < name.size { return none }
  (name.lower_ascii(), line[at + 1..].trim())
}

// A value may go on over several lines. A YAML list's items are joined by commas.
fn fields_of(lines: [Str]) -> Map<Text, Text> {
  var fields = Map<Text, Text>(), current = ""
  for line in lines {
    if line.get(0) is some('#' | '[') { continue }  // A comment, or the name of a TOML table.
    if field(line) is some((name, value)) {
      // A name that comes again belongs to a TOML table, and not to the post.
      current = if fields.has(name) { "" } else { name }
      fields[current] = if value is ">" | ">-" | "|" | "|-" { "" } else { value }
    } else if edit fields.get(current) is some(value) {
      more = line.trim()
      value.add(if more.strip_prefix("- ") is some(item) { ",{item}" } else { " {more}" })
    }
  }

  fields
}

// Returns the leading lines that pass a test, and the text after them.
fn lines_while(source: Str, belongs: fn(Str) -> Bool) -> (List<Str>, Str) {
  var lines = List<Str>(), rest = source
  while rest.cut('\n') is (line, some(after)) and belongs(line) {
    lines.push(line)
    rest = after
  }

  (lines, rest)
}

fn fenced(source: Str) -> FrontMatter? {
  (first_line, some(inside)) = source.cut('\n') else return none
  fence = first_line.trim()
  if fence is not "---" | "+++" { return none }
  (lines, rest) = lines_while(inside, line => not line.starts_with(fence))
  fields = fields_of(lines)
  if fields.is_empty() { none } else { FrontMatter { fields, body: try rest.strip_prefix(fence) } }
}

fn bare(source: Str) -> FrontMatter? {
  (lines, body) = lines_while(source, line => field(line) is not none)
  fields = fields_of(lines)
  if fields.has("title") or fields.has("date") or fields.has("tags") {
    FrontMatter { fields, body }
  } else {
    none
  }
}

pub fn read(source: Str) -> FrontMatter {
  top = source.trim_start()
  fenced(top) else bare(top) else FrontMatter { fields: Map(), body: source }
}

fn unquoted(value: Str) -> Text {
  text = value.trim()
  if text.strip_prefix(`"`)?.strip_suffix(`"`) is some(inside) { return inside.replace(`\"`, `"`) }
  if text.strip_prefix("'")?.strip_suffix("'") is some(inside) { return inside.replace("''", "'") }
  text
}

// Returns none if the field is missing or empty. `name` has to be in lower case.
pub fn FrontMatter.get(self, name: Str) -> Text? {
  value = unquoted(try @fields.get(name))
  if value.is_empty() { none } else { value }
}

const brackets = ascii_set("[] ")

pub fn FrontMatter.list(self, name: Str) -> List<Text> {
  value = @fields.get(name) else return []
  value.trim_chars(brackets).split(',').map(unquoted).filter(item => not item.is_empty())
}
