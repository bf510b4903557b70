// Chinese and Japanese are written without spaces. Three jobs allow for that, and each draws the
// line in a different place. east_asian.tests has a table of the differences.
import unicode

// Such a character is a word by itself when mail is compared or ranked. This goes by how wide it's
// drawn, so it takes Korean and full-width Latin letters too, but not half-width katakana.
pub fn is_double_width(c: Char) -> Bool { unicode.char_width(c) == 2 }

// Such a character is a word by itself for an urgent term. This goes by script, so it takes neither
// Korean, full-width Latin letters nor punctuation. Unicode gives those listed to no one script.
pub fn is_chinese_or_japanese(c: Char) -> Bool {
  unicode.script(c) is :han | :hiragana | :katakana | :bopomofo
    or c is 'ー' | '〆' | '〱'..='〵' | '〼' | 'ｰ' | 'ﾞ' | 'ﾟ'
}

// A line may wrap on either side of such a character, so a space there means nothing. This goes by
// Unicode's blocks, so it takes their punctuation and full-width Latin letters, but not Korean.
pub fn is_unspaced(c: Char) -> Bool {
  c is '\u{3000}'..='\u{30ff}' | '\u{3400}'..='\u{9fff}' | '\u{ff00}'..='\u{ff9f}'
    | '\u{20000}'..='\u{3ffff}'
}
