import ./landings { Reading }

test "a bar stacks the sun, the sky and the bounced light to one scale" {
  pieces = bar(:dry(Reading { sun: 500.0, sky: 0.0, bounced: 250.0 }), 1000.0)
  expect pieces.map(piece => piece.text()) == [
    `<rect x="28.00" y="18" width="176.00" height="10" fill="#f2b01e"/>`,
    `<rect x="204.00" y="18" width="88.00" height="10" fill="#b5583a"/>`,
  ]
}
