# Have I Written This

After years of blogging, it's hard to remember which stories you've told. This program compares a new draft with your old posts, shows you where it repeats them, and follows each repeat back to the post that had it first. It runs in a terminal, and it never changes your files.

## Checking a draft
Build the program, and give it a folder of posts and a draft. This example uses the sample blog:

    stet build
    tmp/main sample/posts sample/draft.md

1. You'll see the draft on the right, and the posts that are related to it on the left. Four of them reuse its passages, one tells the same story of a flood, and four only share uncommon words.
2. "Telling the bees" is selected, with "1 passage, 32 words". Press Enter to see the two paragraphs side by side.
3. Press Enter again to follow the passage back. The screen says "First appearance: 2017-06-11  Telling the bees", and that part of it is older, in "The first hive" from 2014.
4. Press Esc twice to go back, Tab to reach the flood, and Enter twice to see its earliest telling, from 2016. Press q to quit.

Passages are yellow and underlined, a retelling's key words are in italics on green, and uncommon words are cyan. Text that doesn't count, such as the sample's sign-off, is dim. Up and Down select a row, Tab jumps to the next list, Home and End select the first and the last, and Page Up and Page Down scroll the text. Side by side, `o` opens the other post, and when you're following back it opens the selected one. On a post that has only part of a passage, Enter follows that part.

Esc leads back to the list of all your posts, which is where you start if you give no draft. There `/` filters by word, `t` by tag and `y` by year, Esc clears the filters, and `d` opens the draft. The "Repetition" column says whether a post repeats or retells an earlier one.

## What counts as a repeat
- A **passage** is eight or more of the same words in a row, whatever their case and punctuation.
- A **retelling** has eight or more of the same key words in the same order, with at most ten words between one and the next. Such a series is called a *chain*. It's a retelling if at least four of its words are outside the passages that the two posts share. A *key word* isn't an everyday word or a number, isn't in most posts, and isn't used over fifty times in either post.
- A word is **uncommon** if it's in at most three posts, or one in fifty if that's more, and isn't in most posts, a number or an everyday word. It takes three to relate two posts. The everyday words are listed in src/everyday_words.txt.

Text that's in *most posts* doesn't count. That means more than half of them, and at least two, leaving out the draft. If you used a sign-off in fewer posts than that, ask for it to be ignored with `--ignore TEXT`. This example ignores a sentence in the sample, so "The first hive" is no longer a relative:

    tmp/main sample/posts sample/draft.md --ignore "My grandmother kept her bees behind the chapel at Llanfair"

The TEXT is ignored wherever a post or the draft has all of its words in a row, whatever their case and punctuation. You may give the option several times, and nothing is saved. A TEXT that isn't found gets a warning.

## Your posts
The program reads the `.md`, `.markdown`, `.mdx`, `.html`, `.htm` and `.txt` files in the folder and its subfolders, in UTF-8 or Windows-1252. It compares their words, and leaves out pictures, web addresses and markup. A post may begin with fields in YAML, in TOML or as bare `Title: …` lines:

    ---
    title: Telling the bees
    date: 2017-06-11
    tags: [bees, family]
    ---

With no title field, a post's title is its opening heading. Its date comes from its `date` field, or else its path, as in `2017-06-11-bees.md` or `2017/06/11/bees.html`. Failing those, the program tries the `pubDate` and `publishDate` fields, an HTML page's `article:published_time` meta tag, and the page's first `<time datetime>`, in that order.

A post whose fields say `draft: true` or `published: false` is unpublished. It isn't your draft, and is compared and listed like any post, but it's undated, so it's never a first appearance. If a post has no date, is unpublished, mixes the two encodings or can't be read, the bottom row says so, and `!` gives the details. NOTES.md has the finer rules.

## What's proved and what's tested
The proofs start once the posts have been read and split into words and sentences, and stop at the lists and highlights that the screens are given. Between those points, these things are proved:
- A passage is the same words, in the same order, in both posts, and at least eight of them count in both. It isn't cut short, except that words which don't count are left off its ends.
- Ignored text doesn't count toward a passage, and nor do four words in a row that most posts have, or a shorter sentence that most posts have. Any word that isn't ignored, or in text that most posts have, counts toward a passage.
- Two posts that share only ignored text aren't related, and a TEXT is reported as missing just when neither a post nor the draft has it.
- A retelling is a chain, with at least four of its words outside the shared passages in the opened post.
- The three lists have just the posts that share a passage, those that share a chain but no passage, and those that share neither but three uncommon words. No post is listed twice.
- Following back lists each post that has the whole passage, or a chain within the retelling. It names the earliest dated one whenever there is one, and never a post that was read as unpublished.
- For "Repetition", the oldest post that shares a passage is found, and so is the oldest that shares a chain.
- The filters list each post that matches, once, and no others.

The compiler also checks that the program only reads files. That it reads only the folder and the draft is checked as it runs.

Everything else is only tested, and a crash isn't ruled out:
- Reading the command line, files, fields, dates and markup, and splitting text into words and sentences, are tested on examples and generated input. Those have only the forms that the tests list.
- The order and the counts in the lists, which chains become retellings, and which posts have part of a passage are compared with a slow model on generated blogs.
- The screens and their wording are tested by pressing keys and reading back what's drawn.
- The built program is run on twelve years of weekly posts. Its speed is only measured by hand.

## Limits
Unless it says so here, you get no warning of these.

**These can hide a repeat:**
- A story that's told in a new order, or with few of its old words, is missed. So is one that's in most posts, as two of three would be.
- A word that most posts have as a sentence or a line of its own, such as a "Home" link or the "A" of "A. Jones", doesn't count anywhere.
- Some markup is compared as words, and breaks a passage. That includes Pandoc's `[her bees]{style="color: red"}` and `::: {.separator}`, MDX's `style={{…}}`, Obsidian's `[[…]]` and `![[…]]`, WordPress's `[embed]`, and `:bee:`. A footnote's mark in `bees<sup>1</sup>` or "bees¹" changes its word.
- Some prose is lost. It may be a line such as `[Update]: I "borrowed" this`, a line such as `Confession: …` below bare fields or between rules at the top, or the words in `[caption caption="…"]`. It may also be all that's between a `<!--`, `{{` or `<script` and its closing mark, when those are quoted in indented code or in Jekyll's `raw` or `highlight`.
- "1,2,3" doesn't match "1, 2, 3", nor "didn´t" "didn't".
- A Windows-1252 file is misread wherever its bytes happen to form UTF-8, as those of "É”" do. It gets the warning about a mix, unless all of it forms UTF-8.
- Other kinds of file, such as `.mdown` and `.xhtml`, are passed over.

**These can relate the wrong posts:**
- A sign-off of under four words counts, unless it's a sentence of its own or ends the post. So it can count if it shares its line with other words, or is straight below a long line with no stop.
- A sign-off that isn't in most posts counts until you ignore it. Files with no words, and stray ones such as READMEs, are among the posts that it's measured against.
- A link in `--ignore`'s TEXT has to be typed as just its words. Otherwise the TEXT isn't found, and you get that warning.
- A site's index page is a relative of each post that it quotes.
- An MDX import of several lines, a template tag in HTML, an escaped `\[gallery …\]`, and a pasted address from its first accented letter on are compared as words. In the middle of a passage, they can also hide it.

**These can name the wrong first appearance:**
- Readers' comments and pingbacks count as part of a saved page. So does text in a Jekyll `{% comment %}`, or in an element that's `hidden` or `display:none`, which can also break a passage.
- A post that has the passage only inside ignored text can be its first appearance, though it isn't a relative.
- A page's first `<time>` may be a sidebar's or a comment's. A date in its path wins over its tags, even in `export-2026-01-01/`, `d-day-1944-06-06.html` or `2019/03/10-things.html`.
- `draft: yes`, `status: draft`, a `_drafts` folder and JSON front matter don't make a post unpublished.
- The date `0001-01-01`, which some tools write for none, is older than every post. Time zones are ignored, which can swap two posts that are hours apart.

**These can mislead a filter or a title:**
- `tags: bees family` is one tag. Tags are also misread beside an indented `#old` comment or in nested lists, and TOML's `taxonomies.tags` is missed. An accent that's written in two ways makes two tags.
- The word filter drops apostrophes, so "maggie" misses "Maggie's" and "abeille" misses "l'abeille", while "shed" finds "She'd". It also misses "İstanbul" for "istanbul".
- A heading that's underlined with dashes isn't a title. A file's name stands in for a missing title, so "md" finds each such Markdown post.
- Escapes such as `\xE9` in a YAML title or tag are shown as they're written.

**This runs slowly:**
- Opening a page that holds twelve years of posts freezes the program for a minute or two, and Ctrl-C has to wait for it.
