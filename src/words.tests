fn keys(text: Str) -> Text { split(text).map(word => unicode.nfc(word.key)).join("|") }

test "words are found in spaced and unspaced scripts" {
  expect keys("Don't drive – STAY home!") == "don|t|drive|stay|home"
  expect keys("致电SES求助") == "致|电|ses|求|助"
  expect keys("Lismore에서 000에") == "lismore|에서|000|에"
  expect keys("น้ำท่วม") == "น้ำ|ท่|ว|ม".replace("ำ", "\u{e4d}\u{e32}")
  expect keys("बाढ़ से बचें").count("|") == 2
  expect keys(" … ") == ""
}

test "spellings of one word have one key" {
  expect keys("ΦΥΓΕΤΕ") == keys("φύγετε")
  expect keys("فَيَضان") == keys("فيضان")
  expect keys("İTFAİYE") == keys("itfaiye")
  expect keys("lu\u{303}") == keys("LŨ")
  expect keys("ＳＥＳ") == keys("SES")
  expect keys("Hoch\u{ad}wasser") == keys("Hochwasser")
  expect keys("Hawai\u{2bb}i") == keys("Hawai\u{2bc}i")
  expect keys("bão") != keys("báo")
}

test "spellings of one number have one key" {
  expect keys(each("132 500", "132-500", "13 25 00", "١٣٢ ٥٠٠", "１３２５００")) == "132500"
  expect keys(each("1,000", "1.000", "1\u{a0}000")) == "1000"
  expect keys(each("2.5", "2,5", "٢٫٥")) == "2.5"
  expect keys(each("10:30", "10.30")) == "10.30"
}

test "different numbers stay apart" {
  expect keys("000, 0.") == "000|0"
  expect keys("3-5 days") == "3|5|days"
  expect keys("2.5 10km") == "2.5|10|km"
}

test "an address is one word" {
  expect keys("See https://www.SES.nsw.gov.au/flood-plan.") == "see|ses.nsw.gov.au/flood-plan"
  expect keys("访问bom.gov.au。") == "访|问|bom.gov.au"
  expect keys("5.30pm or 6 p.m.") == "5.30|pm|or|6|pm"
}

test "a dotted am or pm is one word, unless its m starts another" {
  expect keys("6 a.m. 7P.M 8 p. m. six p.m.") == "6|am|7|pm|8|pm|six|pm"
  expect keys("6 a. Many") == "6|a|many"
  expect keys("Zone A. M1 is closed") == "zone|a|m|1|is|closed"
}

test "the last dot of a time may also end its sentence" {
  words = split("6 a.m.–7 P.M. today, 8 p. m., Monday or 9 p.m. Go")
  expect words.map(word => word.clause) == [0, 0, 1, 1, 1, 2, 2, 3, 3, 3, 3, 4]
  expect words.map(word => word.sentence) == [0, 0, 0, 0, 0, 0, 0, 0, 0, 0, 0, 1]
}

test "punctuation starts clauses and sentences" {
  words = split("If told, go e.g. now. 快走，好。\n2.5")
  expect words.map(word => word.clause) == [0, 0, 1, 1, 1, 1, 2, 2, 3, 4]
  expect words.map(word => word.sentence) == [0, 0, 0, 0, 0, 0, 1, 1, 1, 2]
}

// The claims are about words, so they can't see what the splitting leaves out.
test "every character that stands for a number is in a number" {
  for code in 0..0x20000 {
    char = Char.of(u32(code)) else continue
    if unicode.category(char) is :decimal_number | :letter_number | :other_number {
      expect split("a {char} b").map(word => word.kind) == [:letters, :number, :letters]
    }
  }
}

test "words are in order, and never cut a character from its accents" (text: Text) {
  var done = 0
  for word in split(text) {
    expect done <= word.range.start < word.range.end
    expect unicode.grapheme_start(text, word.range.start) == word.range.start
    expect unicode.grapheme_start(text, word.range.end) == word.range.end
    done = word.range.end
  }
}
