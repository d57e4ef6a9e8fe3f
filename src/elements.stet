// What each HTML element does to the text in and around it, in a page or in Markdown.

pub fn is_block(element: Str) -> Bool {
  element is "p" | "br" | "hr" | "div" | "li" | "ul" | "ol" | "dl" | "dt" | "dd" | "table" | "tr"
    | "td" | "th" | "caption" | "pre" | "blockquote" | "figure" | "figcaption" | "article"
    | "section" | "aside" | "header" | "footer" | "main" | "nav" | "address" | "center" | "details"
    | "summary" | "form" | "fieldset" | "legend" | "option" | "h1" | "h2" | "h3" | "h4" | "h5"
    | "h6" | "title"
}

pub fn separates_words(element: Str) -> Bool {
  is_block(element) or players.has(element) or element is "img" | "svg" | "button" | "input"
}

// What's inside a frame or a player is only for browsers that can't show it.
pub const players: [Str; 3] = ["iframe", "video", "audio"]
