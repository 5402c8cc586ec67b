// The two teams.
import json { Json }

pub table Mate | label: Str {
  ana          | "Ana"
  ben          | "Ben"
  cleo         | "Cleo"
  dev          | "Dev"
}

pub Mate is Json

pub table Rival | label: Str {
  gus           | "Gus"
  hal           | "Hal"
  ivy           | "Ivy"
  jo            | "Jo"
  kit           | "Kit"
  lou           | "Lou"
}
