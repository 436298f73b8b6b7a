// Games that are over, or nearly. Those named for a sea have only blue's last move left to play.

pub const on_sea_41 = "1G4 1G8 3E9 3I3 2A5 2M7 3E10 3I2 2A4 2L7 2A3 1D7 "
  + "1H7 2L8 1I6 2L7 2D1 3J1 1J7 2J10 1K4 1D10 1L4"

pub const on_sea_64 = "1G4 1G8 2B4 2K8 2C2 2K10 1H3 2K11 1I3 2K10 1I2 1E10 "
  + "2C1 2L10 2B1 2K10 2A2 1C10 3E9 1D10 1J2 3K3 3I9"

pub const on_sea_65 = "3G8 3G4 2C9 2K3 3H9 1K9 1C3 3F3 2B9 2L3 2C10 2K3 "
  + "3I8 2K1 1C2 3E4 3I4 3E8 3I8 2G1 3K6 3C9 3K3"

pub const on_sea_80 = "3F10 3H4 1E4 1J10 2A5 2M7 1G5 2M8 1H5 3G3 1I5 1H10 "
  + "1H4 1G10 1H2 1G11 1I3 2L8 1K5 3F2 1J2 1F11 3H10"

// The first so many moves of a game on sea 77, which the Principality wins by 186 fish to 183.
pub fn long_game(count: Int) -> Text {
  moves = "1E2 1I10 3E8 3I4 1E1 3I3 1F1 3I4 1E1 3I2 1F1 3G3 "
    + "3F9 3G2 3G9 1G10 3H9 2M4 1H1 3E2 1K3 2M3 3I10 1D9"
  moves.words().list()[..count].join(" ")
}

// A game on sea 1, which is level with one round left to play.
pub const eleven_rounds =
  "1E2 1I10 3F6 3H6 2A4 2M8 3I6 3F6 3J4 3E5 1G1 2M9 " + "3I7 1G11 2A3 3G3 3G9 3E5 3J8 3D4 1I1 1E11"

// The west goes on to win it, by 198 fish to 191.
pub const twelve_rounds = "{eleven_rounds} 3I9 3G5"

// The Empire wins this whole game on sea 27 by 182 fish to 173, and no counsel saves it.
pub const hopeless_game = "3F10 3H2 1B4 1H7 1D3 2M7 2A5 1G7 1F3 1G8 1I5 1E7 "
  + "1I4 1E8 1J5 1D7 1J4 1D8 1J3 1E9 1K3 1C9 1J1 1D11"
