// Tries every quotation mark that Unicode has.

import unicode
import ./helpers { to_british }

const pairs: List<Text> = (
  "\"|\",'|',“|”,‘|’,„|“,‚|‘,”|”,\u{201f}|”,‛|’,⹂|\u{201f},«|»,‹|›,»|«,›|‹,« | »,‹ | ›,"
    + "「|」,『|』,｢|｣,﹁|﹂,﹃|﹄,\u{301d}|\u{301e},\u{301d}|\u{301f},\u{ff02}|\u{ff02},＇|＇"
).split(',').map(pair => "{pair}")

test "the pairs have each of Unicode's quotation marks" {
  ranges = unicode.property_ranges("Quotation_Mark") else panic("Unicode defines it")
  for range in ranges.chunks(2) {
    for code in range[0]..=range[1] { expect pairs.join("").char_list().any(c => Int(c) == code) }
  }
}

test "any pair of marks protects just what it holds" {
  quotation = each(pairs).replace("|", each("gray", "so gray!"))
  expect to_british("gray {quotation} gray") == "grey {quotation} grey"
}

test "the sentence goes on after a question in any pair of marks, and not after a statement" {
  (inside, name) = each(("Why?", "Gray"), ("Go!", "Gray"), ("Go.", "Grey"))
  quotation = each(pairs).replace("|", inside)
  expect to_british("{quotation} Gray led") == "{quotation} {name} led"
}

const angles: List<Text> = ["«|»", "‹|›", "»|«", "›|‹"]

test "angle marks protect what they hold, whatever came in an earlier paragraph" {
  earlier = each(angles + ["« | »", "| ».", "(| »)", "| ›,", "« |"]).replace("|", "so")
  quotation = each(angles).replace("|", each("gray", "gray!", "...gray", "5 gray 5"))
  expect to_british("{earlier}\n\nso {quotation}").ends_with(quotation)
}

test "a stray arrow doesn't turn a text's angle marks around" {
  earlier = each("More »", "More ».", "(More »)", "More ›,")
  quotation = each("«gray»", "« gray »", "‹ gray ›", "«...gray!»")
  expect to_british("{earlier}\n\ngray ({quotation}) gray")
    == "{earlier}\n\ngrey ({quotation}) grey"
}
