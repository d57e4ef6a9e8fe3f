# Notes

## Rules that must always hold
1. What's highlighted as reuse is the same words, in the same order, in both posts, whatever their case and punctuation.
2. Text that's in most of my posts, such as my sign-off, never makes two posts related, even with a PS after it or on the next line. The exception is a short sign-off that isn't a sentence of its own, which README.md gives as a limit.
3. A passage's first appearance is the earliest dated post that contains it, and never a file marked unpublished.
4. If I've reused a passage, the other post is listed, and never among those that only share words. Markup alone never relates two posts.
5. A filter shows all the posts that match it, and no others.
6. My posts and my draft are never changed.
7. A retelling's key words are the same words, in the same order, in both posts, and none is in most posts.
8. If I've retold a story, the other post is listed, once, and never among those that only share words.
9. Text that I've asked to ignore never makes two posts related.
10. Nothing is ignored unless `--ignore` asks for it on that run.

## Other rules
- A passage is eight words or more.
- "Most posts" is more than half of the folder, and at least two. The draft isn't counted. So a sign-off that was used for only four years of twelve does relate its posts, unless it's ignored.
- `--ignore`'s TEXT is read as a plain text post is. So a pasted address in it is left out, and an address alone has no words. Markup in it isn't understood.
- Ignored text may run across paragraphs, and places that have it may overlap. It isn't looked for in titles. Inside a passage it's lit with the rest, though it isn't among the eight words.
- The argument after `--ignore` is its TEXT, even if it begins with a dash. Warnings about TEXTs come before those about files, and a TEXT that's given twice gets one.
- A passage's first appearance may be inside ignored text. If two posts share just the first half of an ignored sign-off, the posts with the whole sign-off are listed when it's followed back, though they aren't relatives.
- A word that a post has only in ignored text isn't among "Its distinctive words".
- Any run of four words that most posts have is discounted. So is a shorter one that most posts have as a whole sentence or as their last words ("Love, Maggie"), counting the posts of both kinds together.
- But of the longest run that most posts end with, a tail of under four words ("way out") is discounted only as the last words of a post or the draft, unless most posts have it as a sentence.
- In Markdown and plain text, a line of under four words ends its sentence, unless it ends with a comma, in emphasis or not. In Markdown, <br> ends a line too. Markup and pasted addresses aren't among its words, and a line that has only those ends no sentence after a comma. A paragraph's lines are still shown joined.
- An undated post is never a first appearance, and nor is the draft. They're listed after the dated posts.
- `tags: bees family` is one tag.
- A site's index page is a post like any other.
- Apostrophes and the comma in "1,000" are dropped, and other punctuation separates words. Accents matter. Each Chinese character or hiragana is a word.
- A passage may run across paragraphs. Titles, link addresses, pictures and tags aren't compared, and nor is a pasted address that begins with http://, https:// or www. An opening heading is, if the post's fields give it another title, or its page has a <title>.
- A pasted address ends at a closing bracket that it didn't open, whether round, square or curly, so `(www.x.example)My` keeps "My".
- Comments, scripts, styles and the text inside a frame or a player are left out. So are an HTML page's menus, and Markdown's template tags, attribute lists and opening imports. A menu that's never closed ends with the element that it's in.
- A well-formed Markdown link is read as just its label. Its address may be a template tag, or be on the line after `[name]:`, and its title may have a bracket or be on the line after the address. So one word alone below `[Mum]:` is an address, as it is to Markdown.
- `[gallery size=large](/photos)` is a link and no gallery, and so is such a `[caption …]`, unless its paragraph has a `[/caption]` after it. That always ends a caption, so the word in `[/caption](Figs)` is kept.
- In Markdown, outside code, braces are left out if they come straight after a link or a picture and hold only `.class`, `#id` and `name=value` settings, even over several lines of one paragraph. Braces with other words stay.
- Outside code, `![name]` is a picture and `[name]` is a link, if the post defines that name. But a number keeps its brackets, so that "bees[1]" still has the word "bees".
- In Markdown and HTML, `[gallery …]` and `[caption …]` are left out if a `name=value` setting comes straight after the name and the bracket closes in the same paragraph, and so is `[/caption]`. Each separates words. They have to be in lower case, with no space beside the "=". They're kept in Markdown's code, even an indented block, and after a backslash.
- A caption that's written as a setting, as in `[caption id="1" caption="My first hive"]`, is left out with its bracket.
- `\[gallery ids="1"\]` is kept in Markdown, since a backslash asks for the bracket to be shown. So the same gallery can relate two such posts.
- In Markdown, code is compared as prose, and so is a link or a tag that isn't well formed, such as "[laughs](he never did)". Asterisks and backticks don't separate words, unless they're escaped.
- In Markdown, outside code, a backslash before an ASCII punctuation mark isn't shown, and the mark is ordinary text, never markup. A backslash that breaks a line isn't shown either, though one that ends a paragraph is. Plain text and HTML keep theirs.
- Markdown's code is what's in backticks, between fences, or indented four spaces outside a list, a footnote or a block quote. <code> and <pre> don't make it code.
- Text that's in most posts doesn't interrupt a passage, but is left off its ends. A word isn't among its eight if it's part of such text in either post.
- Where a relative has a passage more than once, the match that goes on furthest is shown, or the first of equal ones. Passages may overlap, and one whose words are all in others may be left out.
- A word is uncommon if it's in at most one post in fifty, or three posts if that's more, and isn't in most posts, a number or in src/everyday_words.txt. It takes three to relate two posts.
- Key words go by the same everyday words, numbers and "most posts". A number is all digits, so "3rd" can be a key word. The fifty uses are counted over a whole post, even when only a stretch of it is followed back.
- Relatives that share the most words come first, and then the oldest. Retellings don't affect the order of the first list.
- On the relatives screen, a passage that's shared with any post hides the key words in it. Side by side, all of the selected retelling's key words are picked out, even inside a passage, whose other words stay underlined.
- When a retelling is followed back, the opened post is shown at that retelling's key words, and may itself be the earliest telling. An undated or unpublished post never is, and nor is the draft.
- Posts of one day are ordered by the time that their date gives, and then by path. No time counts as midnight, and time zones are ignored.
- A date field may be 2015-03-04, 2015/3/4, "March 4, 2015" or "Wed, 4 Mar 2015", with a time such as 21:30 or 9:30 pm. 03/04/2015 is ambiguous, so the next place that has a date is used.
- A page's meta tag may be named by `property` or `name`, and only the first is read. If its first <time datetime> isn't a date, later ones aren't tried. Neither is read in Markdown.
- A file's own date wins over its folder's. But after a date that begins a name, or folders such as 2015/03/04, one in the middle of a name is part of the title.
- YAML fields end at "---" or "...". If they never do, or a paragraph of prose comes first, they're just part of the text.
- YAML may be indented throughout, and a field's name may be in quotes.
- A quoted value in YAML or TOML runs to its closing quote, and nothing inside it is a field, a table or the closing line. Its lines are joined with spaces. The same goes for a list in brackets. If more than a comment follows that quote or bracket, or there's none, the value is read a line at a time, so `title: 'Tis the season` hides nothing.
- Among bare fields, a line whose name has several words, an accent or quotes, or an indented line, belongs to them if a field that the program uses follows it, with only such lines or other fields between. Otherwise it's prose. A name has no comma, stop or markup, and the colon in 10:30 or https:// doesn't end one.
- The fields that the program uses are title, date, pubDate, publishDate, draft, published, tags, tag, categories and category.
- In front matter, a comment after a value begins with " # ", so "Issue #4" keeps its number. Tags are split at commas, except in quotes or in a YAML list's item. Of TOML's tables, only taxonomies, params and extra are read.
- The word filter needs every typed word, whole, in a post's text or title. Categories count as tags, and a tag's case is ignored.
- An unpublished post counts among "most posts". Its mark may be in quotes, but `draft: yes` isn't one. A bare `Draft: true` or `Published: false` line at the top is a field even with no other.
- The draft has no date, whatever its file says. If it's inside the folder, it isn't also a post. With an unknown extension it's plain text.
- Hidden files and other kinds of file are passed over. Links aren't followed, and get a warning. A file that has a zero byte is unreadable.
- A post or draft that mixes UTF-8 with Windows-1252 gets one warning for that, besides any about its date. A byte-order mark counts as UTF-8.
- The program exits with 1 if the folder or the draft can't be read, there are no posts, or there's no terminal.
