import ./markup { Grammar, like_picture_markup, picture_markup, words_in }

test "HTML gives its title and what a reader sees" {
  page = `<title>Jam</title><style>p {}</style><nav><a href="/">Home</a></nav>`
    + `<p>Salt &amp; <em>p</em>lums<br>and sugar<!-- no --><script>if (a < b) {}</script><li>Boil`
  expect read(page) == Prose { title: "Jam", paragraphs: ["Salt & plums", "and sugar", "Boil"] }
}

test "only a heading at the very start is the title" {
  expect read("<h1>One</h1><h1>Two</h1>") == Prose { title: "One", paragraphs: ["Two"] }
  expect read("One<h1>Two</h1>") == Prose { paragraphs: ["One", "Two"] }
}

const inline_html: List<Str> = [
  "@",
  "@,\n@",
  "<em>§</em>",
  "<SPAN class=x>§</SPAN>",
  `<a href="/a?b>c" title='no'>§</a>`,
  "@<br>@",
  "@<br/>@",
  `@<img src=a.png alt="no">@`,
  "@&nbsp;@",
  "&ldquo;@&#8221; &amp; @",
  "&lt;@&gt;",
  "@ < @ > @",
  "@ <!-- no <p> --> @",
  "<script>if (a<b) no('</p>')</script>@",
  "<style>p > a</style>@",
  "@<svg><title>no</title><path d=z /></svg>@",
  "<svg/>@",
  "<template><p>no</template>@",
  "@<video src=no><source src=no>No, no.</video>@",
  "@<audio>no <a href=no>no</a></audio>@",
  "@<iframe src=no><a href=no>no</a></iframe>@",
  `@<iframe src="no"/><b class=no>@</b>`,
  `<script src="no" /><b class=no>@</b>`,
  "<a href=no>https://no.example/no?no=1&amp;no</a> @",
  "<b>@",
  "@</i>",
]

const html_blocks: List<Str> = [
  "<p>§</p>",
  "<p>§\n",
  "<h1>§</h1>",
  "<h3>§</h3>",
  "<div>§ ¶</div>",
  "<main>¶</main>§\n",
  "<blockquote>¶</blockquote>",
  "<ul><li>§<li>§</ul>",
  "<dl><dt>§<dd>§</dl>§\n",
  "<pre>§</pre>",
  "<hr>§<table><caption>§</caption><tr><th>§<td>§</table>§\n",
  "<hr>§<aside>§</aside>§\n",
  "<hr>§<center>§</center><address>§</address>",
  "<details><summary>§</summary>§</details>",
  "<figure>§<figcaption>§</figure>§\n",
  "<hr>§<nav><ul><li>no<li>no</ul><nav>no</nav>no</nav>§\n",
  "<div><nav><div><a href=x>no</a></div>no</div>§\n",
]

test "HTML keeps every word that a reader sees, in order, and no other" (seed: u64) {
  inline = inline_html + picture_markup
  sample = Grammar { inline, blocks: html_blocks, between_blocks: "" }.sample(seed)
  expect words_in(read(sample.source)) == sample.words
}

test "a menu that's never closed doesn't hide the rest of the page" {
  page = "<header><nav><a href=/>Home</a></header><p>Jam"
  expect read(page).paragraphs == ["Jam"]
}

test "the words on each side of a picture or an aside aren't run together" {
  between = each("<img src=a.png>", "<aside>", "</summary>", "</table>", "<nav>Home</nav>")
  expect words_in(read("one{between}two")) == ["one", "two"]
}

test "what only looks like WordPress's picture markup is kept" {
  text = each(like_picture_markup)
  expect read("<p>{text}<p>Jam]").paragraphs == [text, "Jam]"]
}
