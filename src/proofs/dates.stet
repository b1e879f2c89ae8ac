// A question mark survives the splitting of a date into words, and no number or month has one.
part of dates

proof fn has_questioned_word(text: Str) {
  require text.bytes.has('?')
  claim if spaced(text) returns plain {
    any word in plain.word_list() { word.has('?') }
  }

  lower = text.lower_ascii()
  replacing_keeps(lower.replace(",", " ").replace(".", " "), "?", " ? ", '?')
  if spaced(text) returns plain { splitting_keeps(plain) }
}

proof fn replacing_keeps(text: [u8], old_part: [u8], new_part: [u8], byte: u8) {
  require text.has(byte), new_part.has(byte) or not old_part.has(byte)
  claim text.replace(old_part, new_part).has(byte)
  decreases text.size

  if old_part.size > 0 and text.find_bytes(old_part) is some(at) {
    rest = text[at + old_part.size..]
    if rest.has(byte) { replacing_keeps(rest, old_part, new_part, byte) }
  }
}

proof fn splitting_keeps(text: [u8]) {
  require text.has('?')
  claim any word in text.word_list() { word.has('?') }
  decreases text.size

  start = text.word_start(0)
  end = text.word_end(start + 1)
  if text[end..].has('?') { splitting_keeps(text[end..]) }
}

proof fn has_no_question(word: [u8]) {
  require is_number_or_month(word)
  claim not word.has('?')
}
