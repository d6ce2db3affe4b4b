type Space = space | tab | line_feed | carriage_return
type Letter = plain | accented | space | spaces | wide_space | quote | backslash | newline | control
type Token = open | close | colon | comma | number | string(List<Letter>)

table sent_as(space: Space) -> Str {
  :space           => " "
  :tab             => "\t"
  :line_feed       => "\n"
  :carriage_return => "\r"
}

table spelling(letter: Letter) -> Str {
  :plain      => "a"
  :accented   => "à"
  :space      => " "
  :spaces     => "   "
  :wide_space => "\u{3000}"
  :quote      => `\"`
  :backslash  => `\\`
  :newline    => `\n`
  :control    => "\u{85}"
}

fn written(token: Token) -> Text {
  match token {
    :open => `{`
    :close => "}"
    :colon => ":"
    :comma => ","
    :number => "-1.50e3"
    :string(letters) => `"` + letters.map(spelling).join("") + `"`
  }
}

test "a record keeps its tokens, with one space for each run of white space between them" (
  first: Token,
  rest: List<(List<Space>, Token)>,
) {
  var sent = written(first), expected = written(first)
  for (spaces, token) in rest {
    sent.add(spaces.map(sent_as).join("") + written(token))
    if spaces.size > 0 { expected.push(' ') }
    expected.add(written(token))
  }

  expect as_text([:unreadable(sent)]) == "  {expected}\n".replace("\u{85}", "\u{fffd}")
}
