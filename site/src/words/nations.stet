// What the nations are called.
import json { Json }
import ../rules/fleet { Side }
import ../rules/rival { Rival }

// Who plays the east. The Kingdom is a second person at the same screen.
pub table Opponent | style: Str     | realm: Str | rival: Rival? {
  duchy            | "Duchy"        | "Dinghy"   | :duchy
  principality     | "Principality" | "Pedalo"   | :principality
  empire           | "Empire"       | "Skiff"    | :empire
  kingdom          | "Kingdom"      | "Coracle"  | none
}

// Each opponent plays as the rival of its own name, and the page never plays for a friend.
claim every opponent: Opponent {
  if opponent.rival is some(rival) { rival.name == opponent.name } else { opponent == :kingdom }
}

pub Opponent is Json

// Whether a person plays this side, and not a rival.
pub fn Opponent.is_person(self, side: Side) -> Bool { side == :west or @rival is none }

// The name that goes after "the" in a sentence, such as "Duchy".
pub fn Opponent.short_name(self, side: Side) -> Text {
  if side == :west { "Republic" } else { @style }
}

pub fn Opponent.full_name(self, side: Side) -> Text {
  if side == :west { "Republic of Rowboat" } else { "{@style} of {@realm}" }
}

pub fn Opponent.reputation(self) -> Str {
  match self {
    :duchy => "Gentle. Dislikes rowing, and thinks no further than supper."
    :principality => "Shrewd. Minds its shoals, and keeps a wedge for yours."
    :empire => "Ruthless. Plans two moves at a time."
    :kingdom => "A friend, who takes the blue boats on this screen."
  }
}
