import test_tabs { BoundingBox, BrowserTab, css, wait }
import ./helpers/acting { open_lungs, pixel, skip, start_slide, watch }
import ./framing { Framing }

with test_tabs

fn resized(tab: BrowserTab, width: Int, height: Int) -> Framing {
  tab.resize(width, height)
  wait(35ms)
  canvas = tab.bounding_box(css("canvas"))
  Framing { width: canvas.width.round(), height: canvas.height.round() }
}

// Whether the three lines under each close-up are inside the picture, and clear of the other's and
// of both close-ups.
fn are_captions_clear(tab: BrowserTab, framing: Framing) -> Bool {
  canvas = tab.bounding_box(css("canvas"))
  captions = tab.bounding_boxes(css(".labels p:has(.carbon-dioxide)"))
  lenses = [0, 1].map(index => {
    corner = framing.point_of(framing.lens_center(index) - lens_radius).to_f64()
    width = F64(2 * lens_radius / framing.pixel())
    BoundingBox { x: canvas.x + corner.x, y: canvas.y + corner.y, width, height: width }
  })

  is_inside = (captions + lenses).all(
    box => 0.0 <= box.x - canvas.x <= canvas.width - box.width
      and 0.0 <= box.y - canvas.y <= canvas.height - box.height
  )
  is_off_lenses = captions.all(caption => lenses.all(lens => not caption.overlaps(lens)))
  is_inside and is_off_lenses and not captions[0].overlaps(captions[1])
}

test "a small phone shows all of each close-up's lines, and has room for the deepest pull" {
  set_time_limit(20m)
  tab = open_lungs()
  tab.click("Hold")
  for (width, height) in [(320, 568), (360, 640), (375, 667), (390, 664), (667, 375), (740, 360)] {
    framing = resized(tab, width, height)
    expect are_captions_clear(tab, framing)

    handle = framing.point_of(vec2(0, 88)).to_f64()
    start_slide(tab, pixel(handle.x, handle.y), pixel(handle.x, framing.height - 1.0))
    skip(tab, 800ms)
    expect tab.is_visible("1,500 mL")
    tab.finger_up()
    skip(tab, 1s)
  }
}

test "each close-up's lines can be read in any window of 320 by 568, 667 by 375, or more" {
  set_time_limit(20m)
  tab = open_lungs()
  tab.click("Pause")

  // Many of these are just to one side of a change in the layout.
  var unreadable = List<(Int, Int)>()
  for width in [
    320, 345, 346, 390, 480, 568, 569, 620, 666, 667, 705, 706, 780, 810, 900, 901, 1400,
  ] {
    for height in [375, 400, 480, 567, 568, 667, 740, 815, 820, 902, 1400] {
      if width < 667 and height < 568 { continue }
      if not are_captions_clear(tab, resized(tab, width, height)) {
        unreadable.push((width, height))
      }
    }
  }

  expect unreadable == []
}

test "on a phone, numbers match the rings to their close-ups, and no line crosses the chest" {
  set_time_limit(20m)
  tab = open_lungs()
  tab.click("Hold")
  tab.resize(390, 844)
  watch(tab, 100ms)
  expect tab.texts(css(".labels strong")) == ["1", "1", "2", "2"]

  // Here a unit is 3.2 pixels. Each number is just under its ring, or on the rim of its lens.
  places = [(21.0, 23.0, 6.0), (-28.0, 140.0, 20.0), (46.0, 84.0, 6.0), (28.0, 140.0, 20.0)]
  for at, (x, y, reach) in places {
    box = tab.bounding_box(css(".labels p:nth-child({at + 1} of :has(strong))"))
    across = (box.x + box.width / 2.0 - 195.0) / 3.2 - x
    down = (box.y + box.height / 2.0) / 3.2 - y
    expect across.hypot(down) < reach
  }

  // The first ring's line would cross this dark gap, under the handle's words.
  expect List
    .filled_by(40, at => tab.color_at(css("canvas"), 140.0 + F64(at), 326.0).r)
    .all(red => red < 50)
}
