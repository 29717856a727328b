// Helps the tests of Markdown to convert a page, and to say what became of it.

import respell { Conversion, Family, Lexicon, Options }

pub fn lexicon() -> Lexicon {
  Lexicon.new(
    ["US", "GB"],
    [
      Family { stems: ["color", "colour"] },
      Family { stems: ["center", "centre"] },
      Family { stems: ["gray", "grey"] },
      Family { stems: ["harbor", "harbour"] },
      Family { stems: ["labor", "labour"] },
      Family { stems: ["organize", "organise"] },
      Family { stems: ["check", "cheque"], clues: ["bank", "cash"] },
      Family { stems: ["check", "check"], clues: ["oil"] },
      Family { stems: ["percent", "per cent"] },
    ],
  )
}

pub fn convert(page: Str, target: Str = "GB", options: Options = Options {}) -> Conversion {
  respell.convert(page, lexicon(), target, Options { ..options, format: :markdown })
}

// Gives each spared word with its reason, as in "color:markup".
pub fn spared(conversion: Conversion) -> Text {
  conversion.spared.map(it => "{it.at.word}:{it.reason.name}").join(" ")
}

// The page has "gray" wherever it must change, and "color" wherever it must be spared.
pub fn expect_spares_color(page: Str, reason: Str = "markup") {
  conversion = convert(page)
  expect conversion.text == page.replace("gray", "grey").replace("Gray", "Grey")
  expect spared(conversion).lower_ascii()
    == List.filled(page.lower_ascii().count("color"), "color:{reason}").join(" ")
}
