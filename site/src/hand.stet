// The shelf that the player is packing.

pub var shelf = 0

pub fn show_shelf(index: Int) { @shelf = index }
