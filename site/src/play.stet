// The page's state, and what each control does to it.
import ./dealer { deal }
import ./game { Game, Mark }
import ./garments { Garment }

pub var game = Game(:cottons, 1)

// A move doesn't change this, so the wash isn't dealt again after each one.
live wash_name = (@game.cycle, @game.number)
pub live wash = deal(@wash_name.0, @wash_name.1)

pub fn toggle_mark(garment: Garment, mark: Mark) { @game.toggle_mark(garment, mark) }
