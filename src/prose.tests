import random
import ./generated { pick }
import ./markup { Grammar, like_picture_markup, picture_markup, words_in }
import ./words

test "a blank line ends a paragraph of plain text" {
  expect from_plain_text("\nOne\r\n  two\r\n \r\n\r\n# <three>\tfour")
    == Prose { paragraphs: ["One\x0btwo", "# <three> four"] }
}

test "HTML gives its title and what a reader sees" {
  page = `<title>Jam</title><style>p {}</style><nav><a href="/">Home</a></nav>`
    + `<p>Salt &amp; <em>p</em>lums<br>and sugar<!-- no --><script>if (a < b) {}</script><li>Boil`
  expect from_html(page)
    == Prose { title: "Jam", paragraphs: ["Salt & plums", "and sugar", "Boil"] }
}

test "only a heading at the very start is the title" {
  expect from_html("<h1>One</h1><h1>Two</h1>") == Prose { title: "One", paragraphs: ["Two"] }
  expect from_html("One<h1>Two</h1>") == Prose { paragraphs: ["One", "Two"] }
}

const inline_html: List<Str> = [
  "@",
  "@,\n@",
  "<em>§</em>",
  "<SPAN class=x>§</SPAN>",
  `<a href="/a?b>c" title='no'>§</a>`,
  "@<br>@",
  "@<br/>@",
  `@<img src=a.png alt="no">@`,
  "@&nbsp;@",
  "&ldquo;@&#8221; &amp; @",
  "&lt;@&gt;",
  "@ < @ > @",
  "@ <!-- no <p> --> @",
  "<script>if (a<b) no('</p>')</script>@",
  "<style>p > a</style>@",
  "@<svg><title>no</title><path d=z /></svg>@",
  "<svg/>@",
  "<template><p>no</template>@",
  "@<video src=no><source src=no>No, no.</video>@",
  "@<audio>no <a href=no>no</a></audio>@",
  "@<iframe src=no><a href=no>no</a></iframe>@",
  `@<iframe src="no"/><b class=no>@</b>`,
  `<script src="no" /><b class=no>@</b>`,
  "<a href=no>https://no.example/no?no=1&amp;no</a> @",
  "<b>@",
  "@</i>",
]

const html_blocks: List<Str> = [
  "<p>§</p>",
  "<p>§\n",
  "<h1>§</h1>",
  "<h3>§</h3>",
  "<div>§ ¶</div>",
  "<main>¶</main>§\n",
  "<blockquote>¶</blockquote>",
  "<ul><li>§<li>§</ul>",
  "<dl><dt>§<dd>§</dl>§\n",
  "<pre>§</pre>",
  "<hr>§<table><caption>§</caption><tr><th>§<td>§</table>§\n",
  "<hr>§<aside>§</aside>§\n",
  "<hr>§<center>§</center><address>§</address>",
  "<details><summary>§</summary>§</details>",
  "<figure>§<figcaption>§</figure>§\n",
  "<hr>§<nav><ul><li>no<li>no</ul><nav>no</nav>no</nav>§\n",
  "<div><nav><div><a href=x>no</a></div>no</div>§\n",
]

test "HTML keeps every word that a reader sees, in order, and no other" (seed: u64) {
  inline = inline_html + picture_markup
  sample = Grammar { inline, blocks: html_blocks, between_blocks: "" }.sample(seed)
  expect words_in(from_html(sample.source)) == sample.words
}

test "plain text with no web address keeps every word, whatever it looks like" (source: Text) {
  if ["http://", "https://", "www."].any(start => source.lower_ascii().contains(start)) { return }
  expect words_in(from_plain_text(source)) == words.keys(source)
}

test "a menu that's never closed doesn't hide the rest of the page" {
  page = "<header><nav><a href=/>Home</a></header><p>Jam"
  expect from_html(page).paragraphs == ["Jam"]
}

test "the words on each side of a picture or an aside aren't run together" {
  between = each("<img src=a.png>", "<aside>", "</summary>", "</table>", "<nav>Home</nav>")
  expect words_in(from_html("one{between}two")) == ["one", "two"]
}

const addresses: List<Str> = [
  "@",
  "https://no.example/2015/03/no-no?no=1&no#no",
  "@ (HTTP://no.example/no_(no)), @",
  "@:http://no.example—@",
  `"www.no.example/no"@`,
  "<https://no.example>@",
  "@://@",
]

test "the words around an address are kept, and none of its own" (seed: u64) {
  sample = Grammar { inline: addresses, blocks: ["§", "§\n§"], between_blocks: "\n\n" }.sample(seed)
  expect words_in(from_plain_text(sample.source)) == sample.words
}

test "what only looks like an address is kept" {
  text = each("Awww.So sweet", "It's on the www. Or was", "http: a protocol", "Type https:// first")
  expect from_plain_text(text).paragraphs == [text]
}

test "what only looks like WordPress's picture markup is kept, and so is any in plain text" {
  text = each(like_picture_markup)
  expect from_html("<p>{text}<p>Jam]").paragraphs == [text, "Jam]"]
  expect from_plain_text("[gallery a=b][/caption]").paragraphs == ["[gallery a=b][/caption]"]
}

test "an address has all of the brackets that it opens, and ends at any other" (seed: u64) {
  var rng = random.new(seed)
  paths = ["/no", "_(no)", "[no]", `{no}`, "((no)no)", "([no])", "?no=1"]
  address = pick(edit rng, ["www.no.example", "https://no.example"])
    + List.filled_by(rng.below(4), _ => pick(edit rng, paths)).join("")
  around = each("one(@)two", "one[@]two", `one{@}two`, "(one [@])two", "one @.)two", "(@)one(@)two")
  source = around.replace("@", address)
  found = each(from_plain_text(source), from_html(source))
  expect words_in(found) == ["one", "two"]
}
