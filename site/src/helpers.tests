// A wash that's small enough to work out by hand, for the tests of the rules.
import ./garments { Group }
import ./wash { Load, Wash }

pub fn handmade_load() -> Load {
  Load {
    dyes: [
      [:rhubarbin, :puddline],  // The ankle sock ran.
      [:flamingine, :puddline],
      [:blushine, :waspol],  // The mitten ran.
      [:rhubarbin, :mossine],
      [:blushine, :canarine],
      [:rhubarbin, :waspol],  // The scarf has only the stain's dyes, but can't complete it.
      [:prawnol, :duskol],
      [:blushine, :mackerelin],
    ],
  }
}

pub fn handmade_wash() -> Wash {
  Wash.of(:cottons, handmade_load(), Group.of([:ankle_sock, :mitten])) else panic("it's unfair")
}
