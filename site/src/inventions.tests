import ./channel { Channel }
import ./trial { forecast }

test "the opening rhythm runs aground, and three more shouts on the right get it round" {
  expect forecast(:bend, first_light).verdict is :aground(_, :right)

  var mended = first_light
  mended.give(rhythm.Rower { side: :right, seat: 1 }, :shout, spacing: 16)
  expect forecast(:bend, mended).verdict is :home(_)
}

test "every channel with a finish line can be rowed" {
  (caller, answer) = ("P.PP.PP.SS.P", "P.....d.....")
  level = "P.".repeat(13)
  (water, plan) = each(
    (Channel.reach, all[1].rhythm),
    (Channel.hairpin, Rhythm("P.dP.dP.dS.d", "P..P..P..d..")),
    (Channel.eel, Rhythm(caller + answer + answer + caller, answer + caller + caller + answer)),
    (Channel.corners, Rhythm(level + "............P...P...P.", level + "SPSPSPSPSPSPP...P...P.")),
  )
  expect forecast(water, plan).verdict is :home(_)
}
