// Draws a pigeon. Each visible gene has its own part of the picture.
import ../genes { Looks }

// The capital letters and the colons stand for the parts that vary.
const outline: List<Text> = [
  `     CCCC`,
  `    .--.`,
  `  <( E  )`,
  `    ):: '-.___     UU`,
  `   /::: .-----'-. VV`,
  `  (::: ( WWWWWWW >TTTT`,
  `   \::: '------'/`,
  `    '-.______.-'`,
  `      LLL LLL`,
  `      FFF FFF`,
]

pub fn draw(looks: Looks) -> Text {
  is_wry = looks.at(:wry) is :full
  parts: List<(Str, Str)> = [
    ("CCCC", if looks.at(:crest) is :full { `\\|/` } else { "" }),
    ("E", eye(is_pearl: looks.at(:pearl) is :full, has_squint: looks.at(:squint) is :full)),
    (":", if looks.at(:red) is :full { ":" } else { " " }),
    ("WWWWWWW", if looks.at(:lace) is :full { "%&%&%&%" } else { "  )  ) " }),
    ("TTTT", if is_wry { "/" } else { "====" }),
    ("UU", if is_wry { "//" } else { "" }),
    ("VV", if is_wry { "//" } else { "" }),
    (
      "LLL",
      match looks.at(:muffs) {
        :plain => " | "
        :half => " # "
        :full => "###"
      },
    ),
    ("FFF", if looks.at(:webbed) is :full { "/_\\" } else { "/|\\" }),
  ]

  var picture = outline.join("\n")
  for (mark, part) in parts { picture = picture.replace(mark, part) }
  picture.lines().filter(line => not line.is_blank()).map(line => "{line.trim_end()}").join("\n")
}

table eye(is_pearl: Bool, has_squint: Bool) -> Str {
  false | false => "o"
  true  | false => "@"
  false | true  => "-"
  true  | true  => "="
}
