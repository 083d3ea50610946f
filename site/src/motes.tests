fn after_a_second(draft: F32, breath: Mix) -> List<Mote> {
  var motes = Motes()
  for _ in 0..60 { motes.step(1.0 / 60.0, draft, breath) }
  motes.floating
}

test "a breath out has as much carbon dioxide as the windpipe's air" {
  stale = after_a_second(-1, Mix { oxygen: 100, carbon_dioxide: 50 })
  expect 90 <= stale.count(mote => mote.kind == :carbon_dioxide) <= 130
  expect after_a_second(-1, Mix { oxygen: 100 }).all(mote => mote.kind == :oxygen)
}

test "a breath in draws a mote toward the mouth" {
  var mote = Mote { at: mouth + vec2(20, 0) }
  mote.drift(0.5, 1)
  expect (mote.at - mouth).length() < 15
}
