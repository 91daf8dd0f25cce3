// Checks that a mark never lands on part of a number or a code, and that an address has no label.
import ./carry
import ./marks
import ./samples { expect_sure, glossary_of }

fn is_unplaced(original: Str, translation: Str, entries: Str = "") -> Bool {
  carry.carry(marks.parse(original), translation, glossary_of(entries)).verdicts[0].outcome
    == :no_pair
}

test "a marked number doesn't land on the end of a sum or a code" {
  expect is_unplaced(
    "Call <a>000</a> or pay $10,000.",
    "请拨打三个零或支付10，000元。",
    "call=拨打; pay=支付",
  )
  expect is_unplaced("Pack <b>2</b> P2 masks.", "Prepare dos mascarillas P2.", "pack=prepare")
  expect_sure("Pack <b>2</b> P2 masks.", "Prepare <b>2</b> mascarillas P2.", "pack=prepare")
}

test "digits are one number across a full-width mark or an apostrophe, if the original has it" {
  expect_sure(
    "Pay <b>10,000</b> today.",
    "今天支付<b>10{each("，", "'", "’")}000</b>。",
    "pay=支付",
  )
  expect_sure("Keep <b>2.5</b> litres.", "保留<b>２．５</b>升。", "litres=升")
  expect_sure("Call at <b>6:30</b>.", "请在<b>6：30</b>拨打。", "call=拨打")
  expect_sure(
    "Call <a 1>132 500</a>; <a 2>000</a> in an emergency.",
    "请拨打<a 1>132 500</a>，<a 2>000</a>用于紧急情况。",
    "call=拨打; emergency=紧急情况",
  )
}

test "a code stays whole, unless the original's mark parts it" {
  expect_sure("<b>A32</b> is closed.", "La <b>A32</b> está cerrada.")
  expect_sure("Avoid the <a>M1</a> today.", "Evite la <a>M1</a> hoy.")
  expect_sure("Avoid the M<b>1</b> today.", "Evite la M<b>1</b> hoy.")
}

test "a label and its colon are no part of an address" {
  expect_sure("See <a>ses.nsw.gov.au</a>", "Sitio:<a>ses.nsw.gov.au</a>")
}
