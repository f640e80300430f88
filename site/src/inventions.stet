// Rhythms to start from. They were made up for this page, and none is a traditional boat song.
import ./rhythm { Rhythm }

pub data Invention { key name: Text, rhythm: Rhythm }

// The page opens with this one, which is a few clicks short of getting round the bend.
pub const first_light = Rhythm("P..dP.d.P..dS...", "P.d.P..dP.d.S.d.")

const call = "P.PP.dP.SS.d"
const hush = "P.....d....."

pub const all: List<Invention> = [
  Invention { name: "First Light", rhythm: first_light },
  Invention { name: "Even Keel", rhythm: Rhythm("P.d.P.ddP.d.S...", "P.d.P.ddP.d.S...") },
  Invention {
    name: "Limping Egret",
    rhythm: Rhythm("P.dP.dP.dS.d", "P..d..P..d..", meter: :threes),
  },
  Invention {
    name: "Bank to Bank",
    rhythm: Rhythm(call + hush + hush + call, hush + call + call + hush, meter: :threes),
  },
  Invention { name: "Rain on Tin", rhythm: Rhythm("Pd.dd.", "P.dd") },
  Invention {
    name: "Star Anise",
    rhythm: Rhythm("P.PP".repeat(4) + "S.Pd".repeat(8), "P.PP".repeat(4) + "....".repeat(8)),
  },
]
