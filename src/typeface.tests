// How wide text really is in Helvetica or Arial, as measured in a browser.

// In thousandths of the font's size, for each character from the space to the tilde.
const regular: List<Int> = [
  278, 278, 355, 556, 556, 889, 667, 191, 333, 333, 389, 584, 278, 333, 278, 278, 556, 556, 556,
  556, 556, 556, 556, 556, 556, 556, 278, 278, 584, 584, 584, 556, 1015, 667, 667, 722, 722, 667,
  611, 778, 722, 278, 500, 667, 556, 833, 722, 778, 667, 778, 722, 667, 611, 722, 667, 944, 667,
  667, 611, 278, 278, 278, 469, 556, 333, 556, 556, 500, 556, 556, 278, 556, 556, 222, 222, 500,
  222, 833, 556, 556, 556, 556, 333, 500, 278, 556, 500, 722, 500, 500, 500, 334, 260, 334, 584,
]

const bold: List<Int> = [
  278, 333, 474, 556, 556, 889, 722, 238, 333, 333, 389, 584, 278, 333, 278, 278, 556, 556, 556,
  556, 556, 556, 556, 556, 556, 556, 333, 333, 584, 584, 584, 611, 975, 722, 722, 722, 722, 667,
  611, 778, 722, 278, 556, 722, 611, 833, 722, 778, 667, 778, 722, 667, 611, 722, 667, 944, 667,
  667, 611, 333, 278, 333, 584, 556, 333, 556, 611, 556, 611, 556, 333, 611, 611, 278, 278, 556,
  278, 889, 611, 611, 611, 611, 389, 556, 333, 611, 556, 778, 556, 556, 500, 389, 280, 389, 584,
]

table beyond_ascii(character: Char) -> Int {
  '·'                => 278
  '×'                => 584
  '–'                => 556
  'æ'                => 889
  '…' or 'Æ' or '橋' => 1000
  else               => panic("{character} hasn't been measured")
}

pub fn width(words: Str, font_size: F64, is_bold: Bool = false) -> F64 {
  ascii = if is_bold { bold } else { regular }
  thousandths = words.char_list().sum(each => ascii.get(Int(each) - 32) else beyond_ascii(each))
  F64(thousandths) * font_size / 1000.0
}
