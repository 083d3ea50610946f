import ./airway { Cell, Tree, room_volume, sac_volume, sip }

pub const far_branch = 4
pub const near_sac = 8
pub const far_sac = 9

// A windpipe of two cells forks into a branch of one cell and a branch of four, each with a sac.
pub fn fork() -> Tree {
  windpipe = [0, 1].map(parent => Cell { parent, volume: 2 * sip })
  branches = [2, 2, 4, 5, 6].map(parent => Cell { parent, volume: sip })
  sacs = [3, 7].map(parent => Cell { parent, volume: sac_volume })
  room: List<Cell> = [Cell { parent: 0, volume: room_volume }]
  Tree { cells: room + windpipe + branches + sacs, first_sac: near_sac }
}
