test "a run is cut where `unicode` cuts it" (middle: Text) {
  text = "\u{2003} {middle}\u{a0}\u{3000}"
  expect split_start(text, it => it.is_space())
    == unicode.split_prefix_where(text, it => it.is_space())
  expect split_end(text, it => it.is_space())
    == unicode.split_suffix_where(text, it => it.is_space())
}
