// Finds the prose in Markdown. Addresses, pictures and tags are left out, since a reader doesn't
// see them, and they would break up a passage or pass for uncommon words. What only looks like one
// of those is kept, since a word that's dropped here can never be found.
import ./markdown/blocks { Block }
import ./markdown/hidden
import ./markdown/link_targets
import ./markdown/links { Names }
import ./markdown/tags
import ./markdown/verbatim
import ./prose { Prose }
import ./wordpress

pub fn read(source: Str) -> Prose {
  visible = visible_source(source)
  lines = visible.lines()

  // A link may come before the line that defines its name.
  names = Names.defined_in(lines)
  var found = Prose {}
  for block in blocks.split(lines) {
    text = shown_text(block, names)
    if block.is_heading { found.add_heading(text) } else { found.add_paragraph(text) }
  }

  found
}

// These passes go over the whole post, since what they look for may span several blocks.
fn visible_source(source: Str) -> Text {
  // Code and escaped marks are protected first, so that no later pass takes them for markup.
  protected = verbatim.protect(hidden.without_imports(source))

  // An address may be a template tag, so a definition's lines are joined before that's hidden.
  hidden.visible_part(link_targets.unwrap_definitions(protected))
}

fn shown_text(block: Block, names: Names) -> Text {
  // Indented code keeps its backslashes, so they couldn't go until the blocks were known.
  escapes_out = verbatim.without_escapes(block.prose)

  // WordPress's markup goes before links, or "[/caption](Figs)" would be read as one.
  pictures_out = wordpress.without_pictures(escapes_out, text => links.starts_link(text, names))

  // Links go before tags, since an address may be in angle brackets.
  links_out =
    links.replaced_in_code(block.code, names) + links.replaced_in_prose(pictures_out, names)
  tags_out = tags.without_tags(links_out)

  // Jekyll puts a link's or a picture's attributes after it, as in {:target="_blank"}.
  attributes_out = hidden.without_enclosed(tags_out, `{:`, `}`)

  // References are decoded last, so what was protected is never markup, even an escaped asterisk.
  verbatim.decoded(attributes_out.replace("*", "").replace("`", ""))
}
