// The two teams.
import json { Json }

pub table Mate | label: Str {
  ana          | "Ana"
  ben          | "Ben"
  cleo         | "Cleo"
  dev          | "Dev"
}

pub Mate is Json

pub table Rival | label: Str {
  gus           | "Gus"
  hal           | "Hal"
  ivy           | "Ivy"
  jo            | "Jo"
  kit           | "Kit"
  lou           | "Lou"
}

// Anyone who has a place in a lineup.
pub type Figure = mate(Mate) | rival(Rival) | dog

pub const figures: List<Figure> = [
  :mate(:ana), :mate(:ben), :mate(:cleo), :mate(:dev), :rival(:gus), :rival(:hal), :rival(:ivy),
  :rival(:jo), :rival(:kit), :rival(:lou), :dog,
]

pub fn Figure.label(self) -> Str {
  match self {
    :mate(mate) => mate.label
    :rival(rival) => rival.label
    :dog => "Biscuit"
  }
}
