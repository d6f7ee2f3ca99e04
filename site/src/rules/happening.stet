import ./beetle { Breed }
import ./vector { Vector }
import ./visitor { Visitor }

// What the rules report, for the page to turn into noises and flying crumbs.
pub type Happening =
  | fainted(visitor: Visitor, chain: Int)
  | pram_loose(place: Vector)
  | sneezed(place: Vector)
  | bounced(breed: Breed, ticket: Int, place: Vector)
  | bumped(breed: Breed, place: Vector)
  | tumbled(breed: Breed, place: Vector)
