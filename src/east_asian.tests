// Says whether the character is double width, is Chinese or Japanese, and is unspaced.
fn kinds(c: Char) -> (Bool, Bool, Bool) {
  (is_double_width(c), is_chinese_or_japanese(c), is_unspaced(c))
}

test kinds {
  'A'        => (false, false, false)
  '护'       => (true, true, true)    // Chinese
  'セ'       => (true, true, true)    // katakana
  'ー'       => (true, true, true)    // a Japanese long vowel
  '여'       => (true, false, false)  // Korean
  'Ａ'       => (true, false, true)   // full-width Latin
  '。'       => (true, false, true)   // punctuation
  'ﾋ'        => (false, true, true)   // half-width katakana
  'ㄅ'       => (true, true, false)   // bopomofo
  '\u{f900}' => (true, true, false)   // a Chinese character's compatibility form
}
