// The rhythm that's being written.
import ./rhythm { Rhythm, Rower }

pub var plan = Rhythm("P..dP.d.P..dS...", "P.d.P..dP.d.S.d.")

pub fn click(rower: Rower) { @plan.give(rower, @plan.stroke(rower).next()) }
