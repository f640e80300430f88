// The boat to beat on each channel. Its rhythms are inventions too, and it rows by the same rules.
import ./breath
import ./channel { Channel }
import ./hull { Hull }
import ./rhythm { Rhythm, seat_count }
import ./trial { Verdict, forecast, max_loops }

fn rhythm_on(water: Channel) -> Rhythm? {
  match water {
    :reach => Rhythm("P.P.P.dd", "P.P.P.dd")
    :bend => Rhythm("PP.d", "S.Sd")
    :hairpin => Rhythm("SS.", "S.PP.d", meter: :threes)
    :eel => Rhythm("PS.PS.P..PS.PS.P..P..P..", "d.dP.dP.dP.PS.PS.dS.PS.P", meter: :threes)
    :corners => Rhythm(
      "PS.dPS.dPS.dPS.dPS.dP...P...P...P...P...P...P...",
      "PS..PSd.PSd.PSd.PSd.PS..PS..PS..SS..SS..SS.SSS.S",
    )
    :lake => none
  }
}

// `steps` is how long it takes to get home.
pub data Rival { rhythm: Rhythm, steps: Size, hulls: List<Hull> }
  where steps <= max_loops * seat_count

fn row_home(water: Channel, plan: Rhythm) -> Rival {
  run = forecast(water, breath.as_rowed(plan, :race))
  :home(steps) = run.verdict else panic("a rival doesn't get home")
  Rival { rhythm: plan, steps, hulls: run.hulls }
}

const rivals = Channel.all.map(water => rhythm_on(water).map(plan => row_home(water, plan)))

pub fn rival_on(water: Channel) -> read Rival? { rivals[Int(water)] }

// It stops once it's home.
pub fn Rival.hull_after(self, steps: Size) -> Hull { @hulls[min(steps, @steps)] }

pub type Standing = won(by: Int) | lost(by: Int) | dead_heat

pub fn Standing.label(self) -> Text {
  match self {
    :won(steps) => "won by {steps}"
    :lost(steps) => "lost by {steps}"
    :dead_heat => "dead heat"
  }
}

// How a boat stands against the channel's rival. One that doesn't get home has no standing.
pub fn standing_of(water: Channel, verdict: Verdict) -> Standing? {
  claim match (verdict, rival_on(water), result) {
    (:home(mine), some(rival), some(:won(margin))) => margin > 0 and mine + margin == rival.steps
    (:home(mine), some(rival), some(:lost(margin))) => margin > 0 and mine - margin == rival.steps
    (:home(mine), some(rival), some(:dead_heat)) => mine == rival.steps
    (:home(_), some(_), none) => false
    else => result is none
  }

  :home(steps) = verdict else return none
  lead = Int((try rival_on(water)).steps) - steps
  if lead > 0 { :won(lead) } else if lead < 0 { :lost(-lead) } else { :dead_heat }
}
