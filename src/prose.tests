test "a blank line ends a paragraph of plain text" {
  expect from_plain_text("\nOne\r\n  two\r\n \r\n\r\n# <three>\tfour")
    == Prose { paragraphs: ["One two", "# <three> four"] }
}

test "HTML gives its title and what a reader sees" {
  page = `<title>Jam</title><style>p {}</style><nav><a href="/">Home</a></nav>`
    + `<p>Salt &amp; <em>p</em>lums<br>and sugar<!-- no --><script>if (a < b) {}</script><li>Boil`
  expect from_html(page)
    == Prose { title: "Jam", paragraphs: ["Salt & plums", "and sugar", "Boil"] }
}

test "only a heading at the very start is the title" {
  expect from_html("<h1>One</h1><h1>Two</h1>") == Prose { title: "One", paragraphs: ["Two"] }
  expect from_html("One<h1>Two</h1>") == Prose { paragraphs: ["One", "Two"] }
}
