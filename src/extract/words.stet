// What counts as a word, in a sender or around a link.
import unicode

// This knows nothing of links, and would break one whose user name has a comma.
pub fn plain_words(text: Str) -> List<Str> { unicode.split_where(text, ends_word) }

// An email address, or a web address with no user name, has to end at one of these.
pub fn ends_word(char: Char) -> Bool {
  char.is_space()
    or char is '<' | '>' | '(' | ')' | '[' | ']' | '{' | '}' | '"' | '|' | ',' | ';'
    or is_unicode_symbol(char)
}

pub fn is_unicode_symbol(char: Char) -> Bool {
  Int(char) > 127 and unicode.is_punctuation_or_symbol(char)
}

pub fn is_word_char(char: Char) -> Bool {
  unicode.is_letter(char) or unicode.is_digit(char) or unicode.category(char).label.starts_with("M")
}

pub fn trim_symbols(text: Str) -> Str { unicode.trim_where(text, char => not is_word_char(char)) }
