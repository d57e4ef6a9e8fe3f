# Have I Written This

Browses years of blog posts by shared passages and distinctive words, so that you can see where a new draft repeats old material. It's a full-screen terminal program, which takes a folder of posts and, if you like, a draft.

    stet build
    tmp/main sample/posts sample/draft.md

With a draft, it starts at the draft's relatives. Enter goes deeper, Esc goes back, and q quits. Up and Down select, Tab jumps between two lists, and Page Up and Page Down scroll.

| Screen | What it shows | Other keys |
|-|-|-|
| Posts | Every post, and whether it repeats an earlier one | `/` word, `t` tag, `y` year, Esc clears those, `d` opens the draft |
| Relatives | The posts that reuse its passages, and below them those that only share uncommon words | |
| Side by side | The two posts' paragraphs, lined up at each passage or word | `o` opens the other post |
| First appearance | Each post that has the passage, oldest first, and those that have only part of it | Enter follows a part, `o` opens a post |

A passage is eight or more of the same words in a row, whatever their case and punctuation. Passages are yellow and underlined, and uncommon words are cyan. Text that most posts have, such as a sign-off, is dim and doesn't count.

## Your posts
It reads the `.md`, `.markdown`, `.mdx`, `.html`, `.htm` and `.txt` files in the folder and its subfolders. A post may begin with fields in YAML, in TOML or as bare `Title: …` lines:

    ---
    title: Telling the bees
    date: 2017-06-11
    tags: [bees, family]
    ---

Otherwise its title is its opening heading, and its date comes from its path, as in `2017-06-11-bees.md` or `2017/06/11/bees.html`. If a post has no date or can't be read, the bottom row says so, and `!` gives the details.

## What's proved
These are about posts that have already been split into words. "Most posts" means more than half of them, and at least two.
- Each passage that's found is the same words, in the same order, in both posts.
- Any four words in a row that most posts have are marked, in every post and in the draft, and a passage has at least eight unmarked words in each of its two posts.
- A relative is another post that has such a passage, or else shares words with this one, none of which is in most posts.
- A first appearance is a dated post that contains the passage, and no post with an earlier date contains it. There's one whenever any dated post contains it.
- The tag and year filters list the posts that match and no others.

## What's only tested
- That no relative or reused word is missed, and that no post is in both lists. These are compared with a slow model, on generated blogs.
- Sign-offs of fewer than four words, how rare an uncommon word has to be, and the word filter.
- Reading files, dates and markup, and splitting text into words.
- The screens, including where the highlights fall, and the built program on twelve years of weekly posts.

It can't change your files. The limits in package.stet let it read only what the command line names, which is checked at run time.
