const march_4 = Date { year: 2015, month: 3, day: 4 }

test "a date may be in numbers or in words" {
  text = each("2015-03-04", "2015/03/04", "2015-03-04T09:30:00Z", "March 4th, 2015", "4 mar. 2015")
  expect from_field(text)?.date == some(march_4)
}

test "a date that's impossible or ambiguous isn't guessed at" {
  expect from_field(
    each("", "2015-02-30", "03/04/2015", "2015-03-041", "4 Ma 2015", "4 March 15", "été à Paris")
  ) is none
}

test "the time orders the posts of one day" {
  texts = [
    "1969-12-31",
    "2015-03-04",
    "2015-03-04 09:30 +0100",
    "2015-03-04T23:59:59.5Z",
    "2015-03-05",
    "9999-12-31",
  ]
  orders = texts.filter_map(text => from_field(text)?.order())
  expect orders.is_sorted() and Set.of(orders).size == texts.size
}

test "a path may have the date" {
  path = each("2015-03-04-jam.md", "2015/03/04/jam.html", "backup-2020-01-01/é 2015-03-04.txt")
  expect from_path(path)?.date == some(march_4)
  expect from_path("2015/jam.md") is none
}

test "a date in a post's title isn't the day that it was published" {
  path = each("2015-03-04-remembering-2001-09-11.md", "2015/03/04/diary-1944-06-06.html")
  expect from_path(path)?.date == some(march_4)
}

type DayOffset = Int where 0 <= it <= 50_000

fn day_at(offset: DayOffset) -> Date {
  Date { year: 1900, month: 1, day: 1 }.plus_days(offset) else panic("it's before 9999")
}

test "each way of filing a post gives its date, whatever other dates the path has" (
  offsets: [DayOffset; 3],
) {
  (date, saved, subject) = (day_at(offsets[0]), day_at(offsets[1]), day_at(offsets[2]))
  above = each("", "é/", "{saved}/", "backup-{saved}/")
  title = each("jam", "10-jams", "on-{subject}", "on-{subject}-at-sea")
  folders = "{date}".replace("-", "/")
  path = each(
    "{date}-{title}.md",
    "{title}-{date}.md",
    "{date}-{title}/index.md",
    "{folders}/{title}.html",
    "{folders}/{title}/index.html",
    "{folders}-{title}.md",
  )
  expect from_path(above + path)?.date == some(date)
}

test "a morning's post comes before that evening's, however their times are written" {
  (morning, evening) = each(
    ("2015-03-04 11:00 AM", "2015-03-04 09:30 PM"),
    ("2015-03-04 08:00", "2015-03-04 9:30 pm"),
    ("March 4, 2015 08:00", "March 4, 2015 21:30"),
  )
  expect from_field(morning) is some(first)
    and from_field(evening) is some(second)
    and first.is_before(second)
}

test "a weekday, or a month with no leading zero, doesn't lose the date" {
  expect from_field(each("2015-3-4", "Wednesday, March 4, 2015"))?.date == some(march_4)
}

type MinuteOfDay = Int where 0 <= it < 24 * 60

test "a date field gives the day and the minute that were written" (
  offset: DayOffset,
  minutes: MinuteOfDay,
) {
  date = day_at(offset)
  month = time.month_names[date.month - 1]
  day = each(
    "{date}",
    "{date.year}-{date.month}-{date.day}",
    "{date.year}/{date.month}/{date.day}",
    "{month} {date.day}th, {date.year}",
    "Sunday, {month} {date.day}, {date.year}",
    "Wed, {date.day} {month[..3]} {date.year}",
  )
  zone = each("", " +01:00", " GMT", " America/Lima")
  expect from_field(day + zone) == some(Published { date })

  (hour, minute) = (minutes / 60, (minutes % 60).zero_pad(2))
  (dial, half) = ((hour + 11) % 12 + 1, if hour < 12 { "a" } else { "p" })
  clock = each(
    " {hour.zero_pad(2)}:{minute}:00",
    " {hour}:{minute}",
    ", {dial}:{minute} {half.upper_ascii()}M",
    " at {dial.zero_pad(2)}:{minute}{half}.m.",
  )
  expect from_field(day + clock + zone)
    == some(Published { date, ms_since_midnight: u32(minutes * 60_000) })
}
