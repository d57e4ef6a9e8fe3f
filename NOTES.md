# Notes

## Rules that must always hold
1. What's highlighted as reuse is the same words, in the same order, in both posts, whatever their case and punctuation.
2. Text that's in most of my posts, such as my sign-off, never makes two posts related, even with a PS after it or on the next line.
3. A passage's first appearance is the earliest dated post that contains it, and never a file marked unpublished.
4. If I've reused a passage, the other post is listed, and never among those that only share words. Markup alone never relates two posts.
5. A filter shows all the posts that match it, and no others.
6. My posts and my draft are never changed.
7. A retelling's key words are the same words, in the same order, in both posts, and none is in most posts.
8. If I've retold a story, the other post is listed, once, and never among those that only share words.
9. Text that I've asked to ignore never makes two posts related.
10. Nothing is ignored unless `--ignore` asks for it on that run.

README.md's limits say where the program falls short of these.

## Other rules
Words and sentences:
- Apostrophes and the comma in "1,000" are dropped, and other punctuation separates words. Accents matter. Each Chinese character or hiragana is a word. A number is all digits, so "3rd" isn't one.
- In Markdown and plain text, a line of under four words ends its sentence, unless it ends with a comma, in emphasis or not. In Markdown, `<br>` ends a line too. Markup and pasted addresses aren't among its words, and a line that has only those ends no sentence after a comma. A paragraph's lines are shown joined.

Text that doesn't count:
- Any run of four words that most posts have is discounted. So is a shorter one that most posts have as a whole sentence or as their last words, counting both kinds together. But of the longest run that most posts end with, a tail of under four words ("way out") is discounted only at the end of a post or the draft, unless most posts have it as a sentence. Unpublished posts count among "most posts".
- Discounted and ignored words don't interrupt a passage, and are lit inside it, but are left off its ends. A word isn't among the eight if it's such a word in either post.
- `--ignore` may come before or after the folder and the draft. The next argument is its TEXT, even if that begins with a dash, and is read as a plain text post is. A TEXT with no words is refused, with exit code 2. Warnings about TEXTs come before those about files, and one that's given twice gets one.
- Ignored text may run across paragraphs, and its places may overlap, but it isn't looked for in titles. There a word isn't a key word, an uncommon word or among "Its distinctive words", though the filters find it and it's among the ten between key words. Whether a word is uncommon, in most posts or used over fifty times is judged on the whole text.

Relatives and following back:
- A passage or a chain may run across paragraphs. Where a relative has a passage more than once, the match that goes on furthest is shown, or the first of equal ones. Passages may overlap, and one whose words are all in others may be left out.
- A word may recur in a chain, whose *stretch* runs from its first word to its last. The chain with the most words is taken first. Of equal ones, it's that whose words come earliest in the opened post, and then in the other. The same is done before and after that stretch in the opened post, each against all of the other post, until no chain is left. A retelling's four words outside the passages are counted in the opened post.
- Relatives that share the most words come first, and then the oldest. A post that shares a passage is in the first list, where its row counts any retellings too, though they don't affect its place.
- On the relatives screen, a passage that's shared with any post hides the key words in it. Side by side, all of the selected retelling's key words are picked out, even inside a passage, whose other words stay underlined.
- Following back lists posts oldest first, then undated ones, and then the draft. Neither of those is ever a first appearance or an earliest telling. Posts of one day are ordered by the time that their date gives, with none as midnight, and then by path.
- Following a retelling back shows the opened post at that retelling, and each other post at its longest chain within the stretch, word-for-word copies included. The opened post may itself be the earliest. The fifty uses are counted over a whole post.
- "Repetition" goes by the oldest post that shares a passage, and says "repeats 2015", "reused later", or "shared" if either is undated. Failing that, it goes by the oldest under "Retell it", and says "retells 2015", "retold later" or "retold".
- The word filter needs every typed word, whole, in a post's text or title. Categories count as tags, and a tag's case is ignored.

Markup:
- A post's title and tags aren't compared, but an opening heading is, if the post's fields give it another title, or its page has a `<title>`.
- A pasted address begins with http://, https:// or www., and ends at a closing bracket that it didn't open, whether round, square or curly.
- Comments, scripts, styles and the text inside a frame or a player are left out. So are an HTML page's menus, and Markdown's template tags, attribute lists and opening imports. A menu that's never closed ends with the element that it's in.
- A Markdown link is read as just its label. Its address may be a template tag, have spaces if it begins with a slash, or be on the line after `[name]:`, even as one ordinary word. Its title may have a bracket, or be on the next line. Outside code, `[name]` and `![name]` are a link and a picture if the post defines that name, though a number keeps its brackets, as in "bees[1]". There, braces straight after a link or a picture are left out if they hold only `.class`, `#id` and `name=value` settings, even over several lines of one paragraph. Any other link or tag that isn't well formed is prose, as "[laughs](he never did)" is.
- In Markdown and HTML, WordPress's `[gallery …]`, `[caption …]` and `[/caption]` are left out and separate words, and the words between a caption's two marks are kept. They have to be in lower case. The first two need a `name=value` straight after the name, with no space beside the "=", and have to close in the same paragraph. In Markdown, they're kept in code and after a backslash, and `[gallery size=large](/photos)` is a link. So is such a `[caption …]`, unless a `[/caption]` follows in its paragraph. That's never a link, so the word in `[/caption](Figs)` is kept.
- Markdown's code is what's in backticks, between fences, or indented four spaces outside a list, a footnote or a block quote, and not what's in `<code>` or `<pre>`. It's compared as prose. Asterisks and backticks don't separate words, unless they're escaped.
- In Markdown, outside code, a backslash before an ASCII punctuation mark isn't shown, and the mark is ordinary text. A backslash that breaks a line isn't shown either, though one that ends a paragraph is. Plain text and HTML keep theirs.

Fields and dates:
- The fields that are used are title, date, pubDate, publishDate, draft, published, tags, tag, categories and category. A name may be in quotes, and so may the mark of an unpublished post, which may be in any letter case. Of TOML's tables, only taxonomies, params and extra are read.
- YAML may be indented throughout, and ends at "---" or "...". If it never does, or a paragraph of prose comes first, it's part of the text.
- A value in quotes or brackets runs to its closing mark, with its lines joined by spaces, and nothing inside it is a field, a table or the closing line. If more than a comment follows that mark, or there's none, it's read a line at a time, so `title: 'Tis the season` hides nothing. A comment after a value begins with " # ", so "Issue #4" keeps its number. Tags are split at commas, except in quotes or in a YAML list's item.
- Among bare fields, a line that's indented, or whose name has several words, an accent or quotes, is prose unless a field that's used follows it, with only such lines or other fields between. A name has no comma, stop or markup, and the colon in 10:30 or https:// doesn't end one. `Draft: true` or `Published: false` at the top is a field even with no other.
- A date field may be 2015-03-04, 2015/3/4, "March 4, 2015" or "Wed, 4 Mar 2015", with a time such as 21:30 or 9:30 pm. If it can't be read, or is ambiguous as 03/04/2015 is, the next place that has a date is used.
- A file's own date wins over its folder's. But after a date that begins a name, or folders such as 2015/03/04, one in the middle of a name is part of the title.
- Only a page's first meta tag is tried, named by `property` or `name`, and only its first `<time datetime>` outside the parts that are left out. Neither is read in Markdown.

Files:
- The draft has no date, whatever its file says. If it's inside the folder, it isn't also a post. With an unknown extension it's plain text.
- Hidden files are passed over. Links aren't followed, and get a warning. A file that has a zero byte is unreadable.
- Each well-formed UTF-8 character, and a byte-order mark, is read as UTF-8, and each other byte as Windows-1252. A post or draft that mixes them gets one warning for that, besides any about its date.
- The program exits with 1 if the folder or the draft can't be read, there are no posts, or there's no terminal.
