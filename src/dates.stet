// Reads the dates that posts and their files' names have.
import time { Date, TimeOfDay }

// As the writer gave it, with any time zone left out.
pub data Published { date: Date, ms_since_midnight: u32 = 0 }

// A key that's smaller for an earlier post.
pub fn Published.order(self) -> (Int, Int) { (@date.day_number(), Int(@ms_since_midnight)) }

pub fn Published.is_before(self, other: Published) -> Bool {
  claim if @date.day_number() != other.date.day_number() {
    result == (@date.day_number() < other.date.day_number())
  }

  @order() < other.order()
}

const digits = ascii_set("0123456789")
const name_separators = ascii_set(" ,")

fn month_number(name: Str) -> Int? {
  prefix = name.trim_suffix(".").lower_ascii()
  if prefix.size < 3 { return none }
  (try time.month_names.find_where(month => month.lower_ascii().starts_with(prefix))) + 1
}

const weekdays: [Str; 7] = ["mon", "tue", "wed", "thu", "fri", "sat", "sun"]

// Reads "March 4th, 2015" or "Wed, 4 Mar 2015", and returns the words after it too.
fn spelled_date(text: Str) -> (Date, Text)? {
  parts = text.split_in(name_separators).filter(part => not part.is_empty())
  start = if weekdays.has(text.first_bytes(3).lower_ascii()) { 1 } else { 0 }
  [first, second, year, ..] = parts[start..] else return none
  (month, day) = if month_number(first) is none { (second, first) } else { (first, second) }
  if year.size != 4 { return none }
  date = try Date.of(try year.to_int(), try month_number(month), (try cut_number(day)).0)
  (date, parts[start + 3..].join(" "))
}

// Returns the number that `text` starts with, and the rest.
fn cut_number(text: Str) -> (Int, Str)? {
  end = text.skip(0, digits)
  (try text[..end].to_int(), text[end..])
}

// Reads 2015-03-04 or 2015/3/4, and returns the text after it too.
fn date_in_numbers(text: Str) -> (Date, Text)? {
  if text.skip(0, digits) != 4 { return none }
  dashed = text.replace("/", "-")
  (year, after_year) = try cut_number(dashed)
  (month, after_month) = try cut_number(try after_year.strip_prefix("-"))
  (day, rest) = try cut_number(try after_month.strip_prefix("-"))
  (try Date.of(year, month, day), copy rest)
}

// Reads what follows a date, such as "T21:30:00Z" or " at 9:30 p.m.".
fn time_of_day(text: Str) -> TimeOfDay? {
  lower = text.lower_ascii()
  (hour, after_hour) =
    try cut_number(lower.trim_chars(name_separators).trim_prefix("at ").trim_prefix("t"))
  (minute, after_minute) = try cut_number(try after_hour.strip_prefix(":"))
  (second, rest) = cut_number(after_minute.trim_prefix(":")) else (0, after_minute)
  suffix = rest.replace(".", "")
  match suffix.words().first() {
    some("am") if hour == 12 => TimeOfDay.of(0, minute, second)
    some("pm") if hour < 12 => TimeOfDay.of(hour + 12, minute, second)
    else => TimeOfDay.of(hour, minute, second)
  }
}

// Reads a post's date field, which may have a time after the date.
pub fn from_field(text: Str) -> Published? {
  (date, rest) = date_in_numbers(text) else try spelled_date(text)
  clock = time_of_day(rest) else return Published { date }
  Published { date, ms_since_midnight: u32(clock.ms_since_midnight()) }
}

const date_size = 10

// Reads the 2015-03-04 or 2015/03/04 that starts at this byte.
fn numeric_date(text: [u8], at: Size) -> Date? {
  if text.get(at - 1) is some('0'..='9') or text.get(at + date_size) is some('0'..='9') {
    return none
  }

  Date.parse((try text.slice(at, at + date_size)).replace("/", "-"))
}

// Finds a post's date in its path. The last one wins, so that a file's own beats its folder's,
// unless it's part of a title, as in 2015-03-04-on-1944-06-06.md or 2015/03/04/on-1944-06-06.md.
pub fn from_path(path: Str) -> Published? {
  var found: Date? = none, is_in_dated_folders = false, is_in_title = false
  for at in 0..path.size {
    starts_name = at == 0 or path[at - 1] == '/'
    if starts_name { is_in_title = is_in_dated_folders }
    date = numeric_date(path, at) else continue
    if starts_name or not is_in_title { found = date }
    if starts_name {
      is_in_title = true
      is_in_dated_folders = path.bytes[at..at + date_size].has('/')
    }
  }

  Published { date: try found }
}
