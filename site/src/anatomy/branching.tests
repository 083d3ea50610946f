import ../rules/gas { milliliter }

test "the airway ends in thousands of sacs, which are all inside the lungs" {
  anatomy = Anatomy()
  sacs = anatomy.shapes[anatomy.first_sac..]
  expect sacs.size > 2000
  expect sacs.all(sac => chest.lung_distance(sac.to) < 0)
}

test "each cell starts where its parent ends, and each tube feeds what its children do" {
  anatomy = Anatomy()
  var fed = List.filled(anatomy.first_sac, 0)
  for shape in anatomy.shapes[1..] {
    expect shape.from == anatomy.shapes[shape.parent].to
    fed[shape.parent] += shape.feeds
  }

  for tube in 1..anatomy.first_sac { expect fed[tube] == anatomy.shapes[tube].feeds }
}

test "the tubes hold about 150 mL, as a person's do" {
  tree = Anatomy().tree()
  expect 140 <= tree.cells[1..tree.first_sac].sum(cell => cell.volume) / milliliter <= 160
}

test "the farthest sac is over twice as far from the room as the nearest" {
  anatomy = Anatomy()
  distances = anatomy.shapes[anatomy.first_sac..].map(sac => sac.distance).sorted()
  expect distances[distances.size - 1] > 2 * distances[0]
}

test "two cells are one tube just if there's no fork between them" {
  anatomy = Anatomy()
  var starts: List<Size> = [room]
  for cell in 1..anatomy.first_sac {
    shape = anatomy.shapes[cell]
    is_only_child = shape.parent != room and anatomy.shapes[shape.parent].feeds == shape.feeds
    starts.push(if is_only_child { starts[shape.parent] } else { cell })
  }

  in_front =
    List.filled_by(starts.size, cell => cell).filter(cell => anatomy.shapes[cell].is_in_front())
  for cell in in_front {
    for other in in_front {
      expect anatomy.is_one_tube(cell, other) == (starts[cell] == starts[other])
    }
  }
}
