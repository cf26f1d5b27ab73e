// The colors that the beach, the fox's portrait and the map all share.
import ./rules/attention { Interest }
import ./rules/fox { Name }

pub table Sign | color: Literal | ink: Literal | subject: Str | errand: Str {
  round        | "#c3c9dc"      | "#7d766c"    | "his round"  | "A fox on his round"
  bird         | "#ffd45e"      | "#d98a0b"    | "you"        | "after you"
  nest         | "#ff6f9c"      | "#c42a5b"    | "the eggs"   | "after the eggs"
  fish         | "#6fe3d6"      | "#15877f"    | "a fish"     | "after a fish"
  home         | "#a99cf0"      | "#9a8fc4"    | "home"       | "going home"
}

pub table sign_of(interest: Interest) -> Sign {
  :round(_) => :round
  :bird     => :bird
  :nest     => :nest
  :fish     => :fish
  :home     => :home
}

pub table coat(name: Name) -> Literal {
  :bracken => "#ec8a3c"
  :sorrel  => "#d95a30"
  :flint   => "#b8794e"
  :ash     => "#b3a59d"
}

pub const doubt_color: Literal = "#8fc8ff"
