test "a ballot has the plain vote's winner" (palette: [i32; 8], picks: List<u8>) {
  values = picks.map(pick => palette[pick % 8])
  expect commonest(values) == window.commonest(values.map(value => Int(value)))
}
