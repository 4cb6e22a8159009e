// Says when two restaurants, two dishes or two people have the same name.
import unicode

// Names that read the same have the same key. Text that's copied from a web page or a printed menu
// often differs from what someone typed, in ways that don't show.
pub fn key(name: Str) -> Text {
  spaced = unicode.words(visible(name)).join(" ")
  (undotted, _) = unicode.split_suffix_where(spaced, letter => letter is '.' | ' ')

  // Turkish pairs I with ı and İ with i, which name_key doesn't know.
  folded = unicode.name_key(undotted).replace("ı", "i").replace("i\u{307}", "i")
  var plain = ""
  for letter in folded.chars { plain.push_char(as_on_a_keyboard(letter)) }
  plain
}

pub fn visible(text: Str) -> Text {
  unicode.split_where(text, unicode.is_default_ignorable).join("")
}

// Any kind of hyphen or dash. Unicode files the last four as symbols or other punctuation.
pub fn is_dash(letter: Char) -> Bool {
  unicode.category(letter) is :dash_punctuation or letter is '−' | '⁻' | '₋' | '⁓'
}

// The escapes are more kinds of double quote, which would look like plain ones here.
fn as_on_a_keyboard(letter: Char) -> Char {
  match letter {
    '‘' | '’' | '‚' | '‛' | '‹' | '›' | 'ʼ' | 'ʻ' | 'ʹ' | '′' | '`' | '´' | '＇' => '\''
    '“' | '”' | '„' | '\u{201f}' | '«' | '»' | '\u{02ba}' | '\u{2033}' | '\u{301d}' | '\u{301e}'
      | '\u{301f}' | '\u{ff02}' => '"'
    else => if is_dash(letter) { '-' } else { letter }
  }
}
