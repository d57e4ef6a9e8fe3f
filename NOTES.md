# Notes

## Open questions
- **How long is a passage?** The spec doesn't say. It's eight words or more, since shorter runs are mostly turns of phrase.
- **What is "most posts"?** More than half of the folder, and at least two. The draft isn't counted. So a sign-off that was used for only four years of twelve does relate its posts, and in a folder of two or three posts, nothing relates one post to another.
- **How short can "text that appears in most posts" be?** "Of the" is in every post, and is part of any real passage. So the rule covers any run of four words or more, and a shorter one that most posts have as a whole sentence or as their last words ("Love, Maggie").
- **Can a post with no date be a first appearance?** No, and nor can the draft. They're listed after the dated posts.

## Rules that must always hold
1. What's highlighted as reuse is the same words, in the same order, in both posts, whatever their case and punctuation.
2. Text that's in most of my posts, such as my sign-off, never makes two posts related.
3. A passage's first appearance is the earliest dated post that contains it.
4. If I've reused a passage, the other post is listed, and never among those that only share words.
5. A filter shows all the posts that match it, and no others.
6. My posts and my draft are never changed.
