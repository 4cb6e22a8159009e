// Says when two restaurants, two dishes or two people have the same name.
import unicode

// Names that read the same have the same key. Text that's copied from a web page or a printed menu
// often differs from what someone typed, in ways that don't show.
pub fn key(name: Str) -> Text {
  visible = unicode.split_where(name, unicode.is_default_ignorable).join("")
  spaced = unicode.words(visible).join(" ")
  (undotted, _) = unicode.split_suffix_where(spaced, letter => letter is '.' | ' ')

  // Turkish pairs I with ı and İ with i, which name_key doesn't know.
  unicode.name_key(undotted).replace("ı", "i").replace("i\u{307}", "i").replace("’", "'")
}
