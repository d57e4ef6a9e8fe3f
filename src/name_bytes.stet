// The bytes that a name may have, in markup and in front matter.

// In a field's name, or that of one of WordPress's settings.
pub const plain = ascii_set_where(byte => byte.is_letter() or byte.is_digit() or byte is '-' | '_')

// An element or an attribute may have a prefix, as in "xml:lang".
pub const in_tag = ascii_set_where(byte => plain.has(byte) or byte == ':')

// The name of a setting after a link may also have the marks of a class and an id.
pub const in_setting = ascii_set_where(byte => in_tag.has(byte) or byte is '.' | '#')
