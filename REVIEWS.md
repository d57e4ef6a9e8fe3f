# Reviews

## 2027-01-08, at 65ea032
I ran the built program in a terminal, and tried:
- `--ignore`: the draft's relatives in the ticket's six cases, overlapping TEXTs, seven and eight words left, and the option in each place. I found no bug in it.
- About fifty kinds of markup and front matter, odd dates, and control characters.
- Files that are empty, cut short, UTF-16, pipes or links, and a draft inside the folder.
- The filters, following a passage or a retelling back, and resizing down to one cell.
- 624 posts of 1,500 words, alone and twice over, with a book-length draft, and with a page that holds them all. Also Chinese posts, and one word 20,000 times. These start in 1 to 6 s, and only bug 6 is slow.

### Bugs, worst first
S is "My grandmother kept her bees behind the chapel at Llanfair." Unless a case says otherwise, the draft is S, and the folder has nine unrelated posts, 2019-03-04-b.md, which is S, and post A, 2015-03-04-a.md. `\n` is a line break. None of these gives a warning.

1. **Some well-formed Markdown links hide a repeat.**
   - Input: A is `My grandmother kept [her bees][1] behind the chapel at Llanfair.\n\n[1]: {% post_url 2014-04-06-first-hive %}`, which is how Jekyll links to another post.
   - Right: A reuses the passage and is its first appearance, as it is with `[1]: /first-hive`. A reader sees just S (NOTES.md's rules 3 and 4).
   - Seen: A is under "Only share uncommon words", and the first appearance is 2019. The passage is also missed with Hugo's `[1]: {{< ref "first-hive.md" >}}`, with `[1]:\n  /first-hive`, and with `[her bees](/first-hive "Happy :) days")`.
2. **A footnote's mark in HTML changes the word before it.**
   - Input: A is an .html file, `<p>My grandmother kept her bees<sup><a href="#fn1">1</a></sup> behind the chapel at Llanfair.</p>`.
   - Right: the word filter "bees" lists A (rule 5), and A is the first appearance. Markdown's `[^1]` is passed over.
   - Seen: A has "bees1". The filter leaves it out, it only shares uncommon words, and the first appearance is 2019.
3. **A short sign-off that every post has can relate two posts, if a PS is on the next line.**
   - Input: END is `\n\nLove, Maggie  \nPS `, where the two spaces are Markdown's line break. The folder has just six dated .md posts: `Post0.` END `Note0.`, and so on up to 4, and `Figs. More on that next week.` END `Jam.` The draft is `Rain. More on that next week.` END `Tea.`
   - Right: no relatives, since only five shared words aren't in every post (SPEC.md, and rule 2's "even with a PS after it"). There are none with a blank line before the PS, or with `<br>` in HTML.
   - Seen: the Figs post reuses a passage of 8 words, "More on that next week. Love, Maggie PS".
4. **Text in a Jekyll comment can be a first appearance.**
   - Input: A is `Figs.\n\n{% comment %}\n`, S and `\n{% endcomment %}`.
   - Right: A isn't related, and the first appearance is 2019, as with `<!-- -->`. No reader saw it, and NOTES.md says that comments are left out.
   - Seen: A reuses the passage and is its first appearance.
5. **An unpublished post can be a first appearance, if a line of a TOML string begins with a link.**
   - Input: A is `+++\ntitle = "Bees"\nsummary = """\n[My hive](/x) swarmed.\n"""\ndate = 2015-03-04\ndraft = true\n+++\n` and then S.
   - Right: A is unpublished, and the first appearance is 2019 (rule 3), as it is with a word before the link.
   - Seen: A is the first appearance. Its `date` field is lost too, so it's undated if its name has no date.
6. **Opening a page that holds the whole blog freezes the program for 100 s.**
   - Input: make the folder below, from the project's top. It's twelve years of posts, and a 5 MB page with all of them. Run `tmp/main blog`, and press Enter on the first row, all.md.
   - Right: a few seconds, since reading and indexing the whole folder takes 3 s. README.md allows for a page that quotes the posts.
   - Seen: nothing changes on the screen for 100 s. A page of six years takes 33 s, and Ctrl-C has to wait for it. One of three years takes 11 s.

     ```python
     import datetime, itertools, os, random
     random.seed(1); os.mkdir("blog"); posts = []
     words = open("src/everyday_words.txt").read().split() + [f"w{i}" for i in range(30000)]
     weights = list(itertools.accumulate(1 / (i + 2) for i in range(len(words))))
     for week in range(624):
         posts.append("".join(" ".join(random.choices(words, cum_weights=weights, k=100)) + ".\n\n" for _ in range(15)))
         open(f"blog/{datetime.date(2014, 1, 5) + datetime.timedelta(7 * week)}.md", "w").write(posts[-1])
     open("blog/all.md", "w").write("".join(posts))
     ```
7. **An indented block of code can hide the prose after it.**
   - Input: A is `A comment opens with:\n\n    <!--\n\n`, S and `\n\nIt closes with:\n\n    -->`.
   - Right: A is the first appearance, since S is an ordinary paragraph, and NOTES.md says that code is compared as prose.
   - Seen: A isn't a relative at all, and the first appearance is 2019.
8. **Some MDX markup is compared as words.**
   - Input: A is an .mdx file. It and the draft begin with `import {\n  Figure,\n  Gallery,\n  PullQuote,\n} from '../../src/components/blog'\n\n`, and go on with "Figs." and "Rain." There's no 2019 post.
   - Right: no relatives, as when the import is on one line. NOTES.md says that opening imports and tags are left out.
   - Seen: A reuses a passage of 8 words, which is the import. And `<span style={{color:'red'}} className="big red">` around "her bees" stays in the text, so that S is missed.
9. **Two kinds of title are misread.**
   - Input: A is `Telling the bees\n----------------\n\n` and then S. Another post has the YAML field `title: "Caf\xE9 \u2019 a"`.
   - Right: "Telling the bees", since that's A's opening heading, and "Café ’ a".
   - Seen: A's title is its file's name, and the heading is part of its text. The other title shows its escapes, and so does a tag that has one.

### For the owner to decide
These follow from README.md or NOTES.md, or could be what you want. I saw each, and none gives a warning.

These can name the wrong first appearance:
- A post that has the passage only inside ignored text is its first appearance, though it isn't a relative. This is NOTES.md's open question.
- A page is dated by its first `<time>`, even in a sidebar. So an index page whose first entry is from 2014 is the first appearance of a passage from 2019.
- Readers' comments on a saved page count as the post. A pingback that quotes a 2019 post makes the 2015 page that it's on the first appearance.
- A folder's date wins over a page's own, so a 2015 page in export-2026-01-01/ loses to a post from 2019.
- `draft: yes`, `status: draft` and a `_drafts` folder don't make a post unpublished.
- `date: 0001-01-01T00:00:00Z`, which some tools write for "no date", is older than every post. Time zones are ignored, which can swap two posts that are hours apart.

These can hide a repeat:
- A line of prose that begins with one word and a colon is dropped as a field, if it follows bare fields, as in `Title: Bees\nConfession: …`, or is between rules at the top, as in `---\n\nUpdate: …\n\n---`.
- The words in `[caption id="1" caption="…"]` are left out, though readers see them.
- In a folder of three posts, a story that two have is in "most posts", so a draft that repeats it has no relatives.
- A story that's told in a new order only shares uncommon words.
- "1,2,3" doesn't match "1, 2, 3", nor "didn´t" "didn't". A Windows-1252 file whose only accent is in `CAFÉ”` loses that word.

Also, `\[gallery …\]` with the same settings relates two posts, and `tags: bees family` is one tag, so there's no "bees" to filter by.

## 2027-01-08, a second review, at f7e7197
The code is as it was for the review above, so I looked where that didn't. I ran the built program in a terminal, and found no bug in these:
- 150 random folders of overlapping and repetitive text, against a brute-force model of the reused-word counts, the order of "Reuse passages", the first appearance and the longest parts. Then 300 random keys in each.
- Scrolling, 300 warnings, and whether a passage opens in view after a long run of wide, invisible or right-to-left characters.
- A folder given as a link, as `.` or by a hidden name, a file name that isn't UTF-8, and the arguments swapped.
- 4,380 daily posts, a 400-word footer in a third of the posts, 208 knitting patterns, and 8 MB pictures inside posts. These start in 4 s or less, and each key took about 0.1 s at most.

The bugs came from some sixty more kinds of markup and fields, and from the tag menu.

### Bugs, worst first
S, A, the folder and the draft are as above. None of these gives a warning.

1. **An escaped apostrophe in Markdown splits its word, and hides a repeat.**
   - Input: the draft and the 2019 post are `My grandmother didn't keep her bees behind St Mary's chapel at Llanfair.` A is the same with `didn\'t` and `Mary\'s`, which is how Pandoc writes a straight apostrophe when it converts old posts.
   - Right: A reuses the passage and is its first appearance, as it is with `didn’t` and `Mary’s`. A reader sees the same words, and SPEC.md ignores punctuation.
   - Seen: A only shares uncommon words, the first appearance is 2019, and the word filter "didn't" leaves A out. The backslashes are on the screen.
2. **An unpublished post can be a first appearance, in more ways than bug 5 above.**
   - Input: A is any of these, and then S:
     - `Title: Bees\nCover image: a.jpg\nDraft: true\n\n`
     - `Title: Bees\nSummary: All about\n    my bees\nDraft: true\n\n`
     - `---\n  title: Bees\n  draft: true\n---\n`
     - `---\ntitle: Bees\n"draft": true\n---\n`
   - Right: A is unpublished, and the first appearance is 2019 (rule 3), as it is with `Cover:` for `Cover image:`. The last two are valid YAML.
   - Seen: A is dated 2015, and is the first appearance.
3. **A line of prose that begins with a label in brackets can be lost whole.**
   - Input: A is `[Update]: I "borrowed" this from my sister. ` and then S, on one line.
   - Right: A is the first appearance, as it is without the quotation marks. The line doesn't define a link, so Markdown shows it, and NOTES.md says that a link that isn't well formed is prose.
   - Seen: A's text is empty, it isn't a relative, the filter "bees" leaves it out, and the first appearance is 2019. S is also missed after a transcript's `[Maggie]: Well (laughs), you know the story. `.
4. **A pasted address is compared from its first accented letter on.**
   - Input: U is `https://fr.wikipedia.org/wiki/Église_Notre-Dame-de-la-Nativité_de_Magny-en-Vexin`. A is `Figs. ` U, the draft is `Rain. ` U, and there's no 2019 post.
   - Right: no relatives, since NOTES.md says that a pasted address isn't compared.
   - Seen: A reuses a passage of 10 words, "Église_Notre-Dame-…". And S is missed in a post that has `https://cy.wikipedia.org/wiki/Tŷ_Mawr_Wybrnant` after "her bees".
5. **Some attribute lists and pictures in Markdown are compared as words.**
   - Input: A is `![](a.jpg){.alignnone .size-medium width="300" height="200" loading="lazy"}\n\nFigs.`, as Pandoc writes a WordPress picture. The draft is the same with b.jpg and "Rain." There's no 2019 post.
   - Right: no relatives. NOTES.md says that attribute lists and pictures are left out.
   - Seen: A reuses a passage of 9 words, which are the attributes. S is also missed with `[her bees](/x){target="_blank"}`, and with `her bees ![hive]` where `[hive]: /a.jpg` is defined. It's found with `{:target="_blank"}` and with `![hive][]`.
6. **The tag filter misses posts that have the tag** (rule 5).
   - Input: one post for each of these, and then `t`:
     - In YAML, `tags:\n  - bees\n  #old\n  - family`, where the comment has a line to itself.
     - In YAML, `categories:\n- [Diary, Bees]\n- [Life]`, as Hexo nests them.
     - In TOML, `taxonomies.tags = ["bees"]`.
     - In TOML, `[taxonomies]\ntags = ["bees"]`.
   - Right: "bees" has four posts.
   - Seen: it has one, and the menu also offers "bees #old", "[diary, bees]" and "[life]". Likewise "café" is in the menu twice, with one post each, if one post's accent is a combining mark.
7. **Text that an HTML page hides can be a first appearance.**
   - Input: A is an .html file, `<p>Figs.</p><div hidden><p>` S `</p></div>`, or the same with `style="display:none"`.
   - Right: A isn't related, and the first appearance is 2019. README.md says that just the words that a reader would see are kept.
   - Seen: A reuses the passage and is its first appearance. And a hidden `<span>` with a word in it, in the middle of S, hides the repeat.
8. **Code that Jekyll shows as written can hide the prose after it**, much as in bug 7 above.
   - Input: A is `{% raw %}Type {{ to open.{% endraw %}\n\n`, S and `\n\n{% raw %}And }} to close.{% endraw %}`.
   - Right: A is the first appearance, as it is with the braces in backticks. S is an ordinary paragraph.
   - Seen: A isn't a relative at all, and the first appearance is 2019. It's the same if S is between two `{% highlight html %}` blocks, which show `<script src="a.js">` and `</script>`.

### For the owner to decide
These follow from README.md or NOTES.md, or could be what you want. I saw each.

These can hide a repeat:
- A word that most posts have as a sentence or a line of its own is discounted everywhere. If the posts are signed "A. Jones", that's every "a", and with a "Home" link at the foot of each, it's every "home". Then "I carried a swarm home in my hat.", in A and the draft, only shares uncommon words.
- `.mdown` and `.xhtml` posts are passed over with no warning.
- Obsidian's `[[first-hive|her bees]]` and `![[hive.png]]`, WordPress's `[embed]`, `:bee:` and "bees¹" each break a passage.

These can name the wrong first appearance:
- A number in a page's name can be taken for its date, ahead of its meta tag. 2019/03/10-things-about-bees.html, from March 1, loses to a post from March 4, which it beats when it's named "ten-things". And d-day-1944-06-06.html, from 2021, first appears in 1944.
- Hugo's JSON front matter is read as text, so its `"draft": true` is lost.

These can relate posts that have nothing in common:
- Files with no words count toward "most posts". With nine posts that have a sign-off, and nine that are just a photo, the sign-off relates the draft to all nine. Nine READMEs under `node_modules/` do the same, with warnings only that they have no date.
- Template tags are left out only of Markdown. Two Jekyll .html posts with `{% include figure.html class="wide" src="/assets/images/posts/…" %}` share a passage of 9 words.

The word filter:
- "maggie" doesn't find "Maggie's", nor "abeille" "l'abeille", nor "istanbul" "İstanbul". But "shed" finds "She'd".
- A file's name stands in for a missing title, so "md" lists every such Markdown post.
