// Grows the airway. The lungs are filled with sacs first, and a tube then heads for the middle of
// them, and sends off a branch whenever it has drawn level with enough on one side.
import shading { Vec2, random, vec2 }
import ../rules/airway { Cell, Tree, room, room_volume, sac_volume, sip }
import ./chest

pub const sac_spacing: F32 = 1.36

// Where one cell of the airway is. A sac is centered on `to`, and has a stalk that starts at
// `from`. `distance` counts the cells that air passes on its way from the room, and `feeds` counts
// sacs.
pub data Shape { from: Vec2, to: Vec2, parent: u32, distance: u32, feeds: u32 }

pub fn Shape.radius(self) -> F32 { tube_radius(F32(@feeds)) }

// The finest tubes go behind the sacs, which they would otherwise hide, and can't be pinched.
pub fn Shape.is_in_front(self) -> Bool { @feeds >= 4 }

pub fn Shape.middle(self) -> Vec2 { @from.mix(@to, 0.5) }

fn tube_radius(sacs: F32) -> F32 { 0.105 * sacs.pow(0.42) }

// The shapes are in the same order as the airway's cells.
pub data Anatomy { shapes: List<Shape>, first_sac: Size }
  where room < first_sac < shapes.size and shapes[room].feeds == 0

pub fn Anatomy.new() -> Anatomy {
  (left, right) = (sac_places(-1), sac_places(1))
  outside = Shape {
    from: chest.mouth - vec2(0, 1),
    to: chest.mouth,
    parent: 0,
    distance: 0,
    feeds: 0,
  }

  var growth = Growth { tubes: [outside] }
  windpipe = growth.add_tube(room, chest.windpipe_end, left.size + right.size)
  growth.add_lung(windpipe, chest.lung_root(-1), left)
  growth.add_lung(windpipe, chest.lung_root(1), right)
  Anatomy { first_sac: growth.tubes.size, shapes: growth.tubes + growth.sacs }
}

// Whether there's a shape for each of the tree's cells, and they're joined as those are.
pub spec fn Anatomy.depicts(self, tree: Tree) -> Bool {
  @shapes.size == tree.cells.size
    and @first_sac == tree.first_sac
    and every cell in 0..@shapes.size { @shapes[cell].parent == tree.cells[cell].parent }
}

pub spec fn Anatomy.is_sac(self, cell: Int) -> Bool { @first_sac <= cell < @shapes.size }

// A cell starts as wide as its parent, or nearly, and narrows to its own radius.
pub fn Anatomy.start_radius(self, cell: Size) -> F32 {
  radius = @shapes[cell].radius()
  @shapes[@shapes[cell].parent].radius().clamp(radius, radius * 1.3)
}

// A tube runs from one fork to the next. Its cells are in a row, and the first that follows them is
// a branch, which feeds fewer sacs. This is for tubes in front of the sacs.
pub fn Anatomy.is_one_tube(self, cell: Size, other: Size) -> Bool {
  require cell < @shapes.size and other < @shapes.size
  claim never panics

  @shapes[min(cell, other)..=max(cell, other)].all(shape => shape.feeds == @shapes[cell].feeds)
}

pub fn Anatomy.tree(self) -> Tree {
  claim @depicts(result)

  cells = List.filled_by(@shapes.size, cell => {
    shape = @shapes[cell]
    volume = if cell >= @first_sac { sac_volume } else { Int(shape.feeds) * sip }
    Cell { parent: shape.parent, volume: if cell == room { room_volume } else { volume } }
  })

  Tree { cells, first_sac: @first_sac }
}

// The cells that are sacs, from the nearest to the room to the farthest.
pub fn Anatomy.sacs_by_distance(self) -> List<Int> {
  claim result.size == @shapes.size - @first_sac and every cell in result { @is_sac(cell) }

  List
    .filled_by(@shapes.size - @first_sac, sac => @first_sac + sac)
    .sorted_by(cell => @shapes[cell].distance)
}

// The sacs of one lung lie on a honeycomb that has been shaken a little.
fn sac_places(side: F32) -> List<Vec2> {
  var places = List<Vec2>()
  for row in 0..90 {
    for column in 0..40 {
      seed = 2 * (row * 40 + column)
      shake = (vec2(random(seed), random(seed + 1)) - 0.5) * 0.3
      at = (vec2((F32(column) + F32(row % 2) / 2) * side, F32(row) * 0.866) + shake) * sac_spacing
      if chest.lung_distance(at) < -0.5 { places.push(at) }
    }
  }

  places
}

type Growth { tubes: List<Shape>, sacs: List<Shape> = [] }

fn Growth.add_lung(edit self, windpipe: Size, root: Vec2, places: [Vec2]) {
  bronchus = @add_tube(windpipe, root, places.size)

  // The upper and lower lobes part along a line that slopes down toward the ribs.
  downward = vec2(-0.02 * root.x, 1)
  @add_branch(bronchus, places.filter(at => (at - root).dot(downward) < 0))
  @add_branch(bronchus, places.filter(at => (at - root).dot(downward) >= 0))
}

// Grows tubes from the end of the parent to a sac at each of these places.
fn Growth.add_branch(edit self, parent: Size, places: [Vec2]) {
  if places is [only] {
    @sacs.push(@shape_after(parent, only, 1))
    return
  }

  fork = plan_fork(@tubes[parent].to, bunched(places))
  tube = @add_tube(parent, fork.at, places.size)
  @add_branch(tube, fork.side)
  @add_branch(tube, fork.onward)
}

// Adds a row of cells that curves away from the parent's heading, and returns the last of them.
fn Growth.add_tube(edit self, parent: Size, end: Vec2, feeds: Size) -> Size {
  start = @tubes[parent].to
  length = (end - start).length()
  ahead = start + (start - @tubes[parent].from).normalize_or_zero() * (length / 2)
  bend = start.mix(end, 0.5).mix(ahead, 0.3)

  count = (length / cell_length(end) + 0.5).to_int_clamped(1, 100)
  var last = parent
  for step in 1..=count {
    along = F32(step) / F32(count)
    @tubes.push(@shape_after(last, start.mix(bend, along).mix(bend.mix(end, along), along), feeds))
    last = @tubes.size - 1
  }

  last
}

// Air slows as it spreads out through the lungs, so the cells get shorter.
fn cell_length(at: Vec2) -> F32 {
  4.6 / (1 + ((at - chest.windpipe_end).length() / 20).powi(2))
}

fn Growth.shape_after(self, parent: Size, to: Vec2, feeds: Size) -> Shape {
  before = @tubes[parent]
  Shape {
    from: before.to,
    to,
    parent: u32(parent),
    distance: before.distance + 1,
    feeds: u32(feeds),
  }
}

type Fork { at: Vec2, side: List<Vec2>, onward: List<Vec2> }

// A tube forks on whichever side it first draws level with two sevenths of its sacs.
fn plan_fork(start: Vec2, places: [Vec2]) -> Fork {
  (left, right) = (fork_toward(start, places, -1), fork_toward(start, places, 1))
  if left.0 < right.0 { left.1 } else { right.1 }
}

// The fork that sends a branch to one side, and how far ahead the tube is level with its sacs.
fn fork_toward(start: Vec2, places: [Vec2], side: F32) -> (F32, Fork) {
  to_middle = middle(places) - start
  heading = to_middle.normalize_or_zero()

  // A sac is level with the tube once it's 40 degrees off the heading.
  slant = heading - heading.perpendicular() * (side * 1.2)
  count = (places.size * 2).ceil_div(7)
  level = places.map(place => (place - start).dot(slant)).sorted()[count - 1]
  at = start + heading * level.clamp(to_middle.length() * 0.16, to_middle.length() * 0.7)

  // The branch takes the sacs that are farthest round on its side, so it needn't cross the tube.
  sorted =
    places.sorted_by(place => -side * heading.cross(place - at).atan2(heading.dot(place - at)))
  (level, Fork { at, side: sorted[..count], onward: sorted[count..] })
}

// Each branch pulls its sacs a little closer together, which parts them into bunches like grapes.
fn bunched(places: [Vec2]) -> List<Vec2> {
  center = middle(places)
  places.map(at => at.mix(center, 0.1 / F32(places.size + 8).sqrt()))
}

fn middle(places: [Vec2]) -> Vec2 {
  var sum = Vec2.zero()
  for at in places { sum += at }
  sum / F32(places.size)
}
