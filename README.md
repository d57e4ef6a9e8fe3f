# Have I Written This

Browses years of blog posts by shared passages, retold stories and distinctive words, so that you can see where a new draft repeats old material. It's a full-screen terminal program, which takes a folder of posts and, if you like, a draft.

    stet build
    tmp/main sample/posts sample/draft.md

With a draft, it starts at the draft's relatives. Enter goes deeper, Esc goes back, and q quits. Up and Down select, Tab jumps to the next list, and Page Up and Page Down scroll.

| Screen | What it shows | Other keys |
|-|-|-|
| Posts | Every post, and under "Repetition", whether it repeats or retells an earlier one | `/` word, `t` tag, `y` year, Esc clears those, `d` opens the draft |
| Relatives | The posts that reuse its passages, then those that retell it, and then those that only share uncommon words | |
| Side by side | The two posts' paragraphs, lined up at each passage, retelling or word | `o` opens the other post |
| First appearance | Each post that has the passage, oldest first, and those that have only part of it | Enter follows a part, `o` opens a post |
| Earliest telling | Each post that has a chain within the retelling's stretch, oldest first, word-for-word copies included | `o` opens a post |

A passage is eight or more of the same words in a row, whatever their case and punctuation. Passages are yellow and underlined, a retelling's key words are in italics on green, and uncommon words are cyan. Text that most posts have, such as a sign-off, is dim and doesn't count.

A sign-off of under four words, such as "Love, Maggie", has to be a sentence of its own or end the post. In Markdown and plain text, a line of under four words ends its sentence, unless it ends with a comma, so a PS may be on the next line. **A short sign-off that shares its line with other words can still count.** So can one that's straight below a longer line with no full stop, since that's read as a wrapped sentence.

## Ignoring a sign-off
A sign-off that isn't in most posts relates all those that have it, unless you ask to ignore it:

    tmp/main posts draft.md --ignore "If you enjoyed this post, please subscribe."

`--ignore TEXT` may come before or after the folder and the draft, and may be given several times. Nothing is saved.

A post or the draft has TEXT wherever it has all of its words in a row, whatever their case and punctuation. Part of it isn't enough. Those words are dim, and a passage treats them as it does text that most posts have: they don't interrupt it, but they aren't among its eight words, and are left off its ends. They aren't key words or uncommon words there, though the same words count as usual elsewhere. "Repetition" goes by the relatives that are left.

Whether a word is uncommon, in most posts or used over fifty times is still judged on the whole text, and ignored words still count among the ten between key words. The filters still find them.

A TEXT with no words is refused, with exit code 2. One that's in no post, nor in the draft, gets a warning, which `!` shows.

## Retellings
A *key word* isn't an everyday word or a number, isn't in most posts, and isn't used over fifty times in either of the two posts. It needn't be uncommon. A *chain* is eight or more key words, the same in both posts and in the same order, with at most ten words of any kind between one and the next, in each post. A word may recur, and a chain may cross paragraphs. Its *stretch* runs from its first word to its last.

The chain with the most words is taken first. Of equal ones, it's that whose words come earliest in the opened post, and then in the other. The same is done in the opened post's text before that stretch and after it, each against all of the other post, until no chain is left. Each is a *retelling* if, in the opened post, at least four of its words are outside the passages shared with that post.

**A story that's told in a new order, or with few of its old words, is missed.**

A post that shares a passage stays in the first list, and its row counts any retellings too. If a post shares no passage with any other, the list of posts goes by the oldest one under its "Retell it". It says "retells 2015" or "retold later", or "retold" if either is undated. In the sample, the draft retells the flood, and "The new postman" retells the swarm.

## Your posts
It reads the `.md`, `.markdown`, `.mdx`, `.html`, `.htm` and `.txt` files in the folder and its subfolders. A post may begin with fields in YAML, in TOML or as bare `Title: …` lines:

    ---
    title: Telling the bees
    date: 2017-06-11
    tags: [bees, family]
    ---

YAML may be indented, names may be in quotes, and a quoted value may have several lines. Among bare lines, one such as `Cover image: a.jpg`, or an indented one, is prose unless a field that the program uses comes after it.

With no title field, a post's title is its opening heading. Its date is the first of these that can be read:
1. Its `date` field.
2. Its path, as in `2017-06-11-bees.md` or `2017/06/11/bees.html`.
3. Its `pubDate` field.
4. Its `publishDate` field.
5. An HTML page's `article:published_time` meta tag.
6. The `datetime` of that page's first `<time>` that has one, outside menus and the other parts that are left out. This may be some other date on the page, such as a comment's.

A post whose fields say `draft: true` or `published: false`, in any letter case, is unpublished. It's compared and listed, but it's undated whatever else its file says, and it isn't "the draft".

In Markdown, a link is read as just its label. Pictures are left out, and so are settings such as `{.wide width="300"}` after either. Outside code, `didn\'t` is read as "didn't".

In Markdown and HTML, WordPress's `[gallery …]`, `[caption …]` and `[/caption]` are left out, and a caption's own words are kept.

Each well-formed UTF-8 character is read as UTF-8, and each other byte as Windows-1252. If a post has no date, is unpublished, mixes those two or can't be read, the bottom row says so, and `!` gives the details.

It has these limits:
- A Windows-1252 file is misread wherever its bytes happen to form UTF-8, as those of "É”" do. It then gets the warning about a mix, unless all of it forms UTF-8.
- Spaces don't separate tags, so `tags: bees family` is one tag, where Jekyll has two.
- A site's index page is read as a post, so it's a relative of each post that it quotes.

## What's proved
The proofs start once each post has been read and split into words and sentences, and stop at the lists and highlights that the screens are given. Reading, splitting (of a TEXT to ignore too) and drawing are only tested, and a crash isn't ruled out. So markup or a field that's misread can still hide a repeat or give the wrong first appearance, with no warning.

"Most posts" means more than half of them, and at least two. The draft isn't counted.

Which words count:
- A word is *ignored* just where it's in a run that has all of a TEXT's words. There it's never in a chain, and isn't a shared uncommon word. Two posts that share only ignored text aren't related.
- A TEXT is reported as missing just when neither a post nor the draft has it.
- A word is *discounted* if it's ignored, among four in a row that most posts have, or in a shorter run that most posts have as a whole sentence or as their last words. No other word is, so a sign-off of under four words can still count if it shares its sentence with other words. Where a sentence ends, as at a short line, is only tested.
- When most posts end with "on your way out", a shorter tail such as "way out" is discounted only at the end of a post or the draft, unless most posts also have it as a sentence.

A post's relatives, including those of the draft and of undated posts:
- Each passage is the same words, in the same order, in both posts, and at least eight of them are discounted in neither. Its highlight runs from its first word to its last. It isn't cut short, except that discounted words are left off its ends.
- "Reuse passages" has just the posts that share a passage, so "None" means that there's none. In the opened post, every word of those passages is found, apart from discounted ones. If the other post has a passage twice, only one place may be shown.
- Each retelling is a chain, so its key words are the same words, in the same order, in both posts, and none is in most posts. In the opened post, at least four of them are outside the passages that the two share.
- "Retell it" has just the posts that have a chain but share no passage.
- "Only share uncommon words" has just the posts that share no passage and no chain, but three or more uncommon words, and it gives all of those words. A word is *uncommon* if it's in at most three posts, or one in fifty if that's more, and isn't in most posts, a number or in src/everyday_words.txt.
- No post is listed twice, in one list or in two.

Following back:
- A first appearance is the earliest dated post that contains the passage, even inside ignored text. There's one whenever any dated post contains it.
- Each post that has the whole passage is listed at those words, and each part that's listed is a piece of it.
- Following a retelling back lists the opened post and just the others that have a chain within its stretch. Each of those is listed once, at its longest such chain. The earliest telling is the earliest dated post in that list, and there's one whenever any is dated.
- A post that was read as unpublished is never a first appearance or an earliest telling.

The list of posts:
- For "Repetition", the oldest other post that shares a passage is found whenever there is one, and so is the oldest that has a chain. What the column then says, such as "repeats 2015" or "reused later", is only tested.
- The word, tag and year filters list each post that matches, once, and no others.

## What's only tested
- Splitting text into words and sentences, and ignoring case and punctuation. Generated blogs are written from known words, and each of their posts is opened and compared with a slow model. They have drafts, undated posts, ties and up to 250 posts.
- The order of the relatives and of one day's posts, the counts of reused words, the filters' menus, the line "Part of it is older", and that each post with part of a passage is listed, with its longest part.
- Which of a relative's chains are its retellings: the longest first, the ties, those before and after it, and that none is left out. These and their counts are compared with the slow model, on generated blogs that tell a story from memory.
- That the Markdown, HTML and plain text readers keep the words that a reader would see, apart from web addresses and WordPress's picture markup, and no others. That's tested on generated posts, which have only the kinds of markup that the tests list.
- Markdown's escapes, links and their settings, where a pasted address ends, and which lines end a sentence. Each is tested on generated text, against what a reader would see.
- Reading front matter, dates and the marks of an unpublished post, on generated fields, paths and pages, which have only the forms that the tests list.
- Reading files, and that a post which can't be read gets a warning, on a disk that fails. Telling the two encodings apart is tested on generated mixes of them.
- Reading `--ignore` from the command line, refusing a TEXT with no words, the warning, and how ignored text looks on the screens. The relatives are also compared with the slow model when runs of a generated blog are ignored.
- The screens. On generated blogs, the text that's lit as reuse or as key words is compared with what was written, on each screen and on both sides.
- The built program, on twelve years of weekly posts. Its speed is only measured by hand.

It can't change your files. The compiler checks that its code only reads them. The limits in package.stet let it read only the folder and the draft that the command line names, which is checked at run time.
