// Reads the dates that posts and their files' names have.
import time { Date, TimeOfDay }

// As the writer gave it, with any time zone left out.
pub data Published { date: Date, ms_since_midnight: u32 = 0 }

// A key that's smaller for an earlier post.
pub fn Published.order(self) -> (Int, Int) { (@date.day_number(), Int(@ms_since_midnight)) }

pub fn Published.is_before(self, other: Published) -> Bool {
  claim if @date.day_number() != other.date.day_number() {
    result == (@date.day_number() < other.date.day_number())
  }

  @order() < other.order()
}

const date_size = 10
const digits = ascii_set("0123456789")
const clock_bytes = ascii_set("0123456789:")
const name_separators = ascii_set(" ,")

// Reads the 2015-03-04 or 2015/03/04 that starts at this byte.
fn numeric_date(text: [u8], at: Size) -> Date? {
  if text.get(at - 1) is some('0'..='9') or text.get(at + date_size) is some('0'..='9') {
    return none
  }

  Date.parse((try text.slice(at, at + date_size)).replace("/", "-"))
}

fn month_number(name: Str) -> Int? {
  prefix = name.trim_suffix(".").lower_ascii()
  if prefix.size < 3 { return none }
  (try time.month_names.find_where(month => month.lower_ascii().starts_with(prefix))) + 1
}

// Reads "March 4th, 2015" or "4 Mar 2015".
fn spelled_date(text: Str) -> Date? {
  parts = text.split_in(name_separators).filter(part => not part.is_empty())
  [first, second, year, ..] = parts else return none
  (month, day) = if month_number(first) is none { (second, first) } else { (first, second) }
  if year.size != 4 { return none }
  Date.of(try year.to_int(), try month_number(month), try day[..day.skip(0, digits)].to_int())
}

// Reads a post's date field. A date in numbers may have a time after it, on the 24-hour clock.
pub fn from_field(text: Str) -> Published? {
  date = numeric_date(text, 0) else return Published { date: try spelled_date(text) }
  rest = text[date_size..].trim_prefix("T").trim()
  clock = TimeOfDay.parse(rest[..rest.skip(0, clock_bytes)]) else return Published { date }
  Published { date, ms_since_midnight: u32(clock.ms_since_midnight()) }
}

// Finds a post's date in its path. The last one wins, so that a file's own beats its folder's,
// unless it's part of a title, as in 2015-03-04-on-1944-06-06.md or 2015/03/04/on-1944-06-06.md.
pub fn from_path(path: Str) -> Published? {
  var found: Date? = none, is_in_dated_folders = false, is_in_title = false
  for at in 0..path.size {
    starts_name = at == 0 or path[at - 1] == '/'
    if starts_name { is_in_title = is_in_dated_folders }
    date = numeric_date(path, at) else continue
    if starts_name or not is_in_title { found = date }
    if starts_name {
      is_in_title = true
      is_in_dated_folders = path.bytes[at..at + date_size].has('/')
    }
  }

  Published { date: try found }
}
