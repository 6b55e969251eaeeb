// Finds where the folders that a split gives a team come from. A holder's files can go into one
// that comes from somewhere else, which then has to be checked before it's there.
import ./names
import ./steps { Spot, Step }

// Both are by the path in the teams' folder.
pub type Arrivals { moved: Map<Text, Spot> = Map(), mirrored: Map<Text, Spot> = Map() }

// Finds nothing unless something is handed over or shared from an owned folder. What comes from the
// drive only goes into the drive's own folders and their mirrors, which need no such check.
pub fn Arrivals.for_held_material(planned: [Step]) -> Arrivals {
  if not planned.any(step => step.transfer()?.source is some(:owned(_))) { return Arrivals {} }
  Arrivals(planned)
}

pub fn Arrivals.new(planned: [Step]) -> Arrivals {
  var found = Arrivals {}
  for step in planned {
    transfer = step.transfer() else continue
    if step is :move(..) { found.moved[transfer.at] = transfer.original() }
    if step is :mirror_folder(..) { found.mirrored[transfer.at] = transfer.original() }
  }

  found
}

// Returns where the folder that will be at this spot is before the moves.
pub fn Arrivals.before_moves(self, folder: Spot) -> Spot {
  var top = folder.path[..]
  while folder.side is :teams and not top.is_empty() {
    if @moved.get(top) is some(from) {
      return Spot { side: from.side, path: from.path + folder.path.trim_prefix(top) }
    }

    top = names.parent(top)
  }

  folder
}

// Returns the folder whose permissions the one at this spot will have.
pub fn Arrivals.model_for(self, folder: Spot) -> Spot {
  @mirrored.get(folder.path) else @before_moves(folder)
}
