// Each night's floor and carpet. None is green or bright, so that the stink and the beetles stand
// out.
import ../rules/night { Night }

pub data Floor { grout: Literal, tiles: [Literal; 5] }

fn tiled(grout: Literal, tiles: [Literal; 5]) -> Floor { Floor { grout, tiles } }

// Purple, terracotta, sea blue, slate, plum and royal blue.
pub table floor_of(night: Night) -> Floor {
  :first  => tiled("#423b64", ["#5d5583", "#564f7c", "#635887", "#524d78", "#675c84"])
  :second => tiled("#5c3529", ["#8a523e", "#824c3a", "#8f5841", "#7d4938", "#925c47"])
  :third  => tiled("#1f4758", ["#31687e", "#2c6177", "#366d84", "#2a5d73", "#3b7083"])
  :fourth => tiled("#3d4046", ["#5d6168", "#575b63", "#62656c", "#53575f", "#67686d"])
  :fifth  => tiled("#562f45", ["#804c67", "#794660", "#86506b", "#74435d", "#88566c"])
  :sixth  => tiled("#273566", ["#3f5496", "#3a4d8d", "#44589a", "#374988", "#4a5c99"])
}

// From the edge in: the shadow, the hem, the braid, the border and the pile. The piles are red,
// teal, rust, violet, navy and wine.
pub table carpet_of(night: Night) -> [Literal; 5] {
  :first  => ["#33274d", "#7c2440", "#d9a24c", "#8a2844", "#992e48"]
  :second => ["#47281f", "#154f5c", "#f0dcae", "#195b69", "#1e6876"]
  :third  => ["#173645", "#78341c", "#f3d9b0", "#873d20", "#964726"]
  :fourth => ["#2c2e35", "#522a80", "#cfd3e0", "#5e3190", "#6b3aa0"]
  :fifth  => ["#412236", "#213a70", "#eea9a0", "#264480", "#2d4f90"]
  :sixth  => ["#1c264e", "#641a54", "#f2c94c", "#741f61", "#84266e"]
}
