// The words that lie over the picture.
import shading { Vec2, vec2 }
import ./anatomy/chest
import ./framing { lens_radius }
import ./outlines { number_drop }
import ./session

pub view Labels() {
  <div class="labels">
    <Label at={vec2(44, 6)}>"Room"</Label>
    <Label at={chest.stretched(vec2(-27, 87), session.fullness)}>"Diaphragm"</Label>
    <Label at={session.handle + vec2(0, 4.6)}>
      <b>
        if session.drawn_by_hand is some(drawn) { "{drawn.with_commas()} mL" } else { "Pull down" }
      </b>
    </Label>
    <Label at={vec2(-45, 109.5)}>"Body"</Label>
    <Label at={session.framing.lens_center(0) - vec2(0, lens_radius + 4)}>
      "One sac, close up"
    </Label>
    if not session.framing.is_wide() { <Numbers/> }
    for index, sac in session.summary.watched key index {
      <Label at={session.framing.lens_center(index) + vec2(0, lens_radius + 1.2)}>
        <b>"{sac.distance} cells from the room"</b>
        <span class="oxygen">"{sac.oxygen.to_fixed(1)}% oxygen"</span>
        <span class="carbon-dioxide">"{sac.carbon_dioxide.to_fixed(1)}% carbon dioxide"</span>
      </Label>
    }
  </div>
}

// Each ring has the number of its close-up.
view Numbers() {
  for index, ring in session.rings key index {
    <Label at={ring + number_drop}>
      <strong class.covered={session.covered_numbers[index]}>"{index + 1}"</strong>
    </Label>
    <Label at={session.framing.lens_center(index) - vec2(0.75, 0.85) * lens_radius}>
      <strong>"{index + 1}"</strong>
    </Label>
  }
}

// It hangs from a place in the scene.
view Label(at: Vec2, children: view()) {
  point = session.framing.point_of(at).to_f64()

  <p style.transform="translate({point.x}px, {point.y}px)">children()</p>
}
