// Everything below the boat: the notes, the choice of channel, its chart and its log.
import icons { Icon }
import widgets/tabs
import ./channel { Channel }
import ./chart { Chart }
import ./log { TrialLog }
import ./logbook
import ./notes { Inventions, Notes }
import ./player

pub view Margin() {
  <div class="margin">
    <div class="side"><Notes/><Inventions/></div>
    <section class="waters" aria-label="The course">
      <tabs.Tabs
        id="channels"
        aria-label="Channels"
        items={Channel.all}
        selected={player.water}
        on.select={player.choose(value, player.mode)}
      >
        view label(water) {
          {water.title}
          trials = logbook.entries(water, player.mode)
          if trials.any(trial => trial.is_home()) {
            <span class="won" role="img" aria-label="(rowed home)"><Icon name={icons.flag}/></span>
          }
          if trials.any(trial => trial.standing(water) is some(:won(_))) {
            <span class="cup" role="img" aria-label="(race won)"><Icon name={icons.trophy}/></span>
          }
        }
      </tabs.Tabs>
      <tabs.Panel id="channels" class="plot"><Chart key={player.water}/></tabs.Panel>
    </section>
    <div class="side"><TrialLog/><Key/></div>
  </div>
}

view Key() {
  <ul class="key" aria-label="Key to the chart">
    <li class="dots">"where this rhythm will go"</li>
    <li class="pen">"this {player.mode.noun}, with a tick for each stroke"</li>
    <li class="lead">"earlier {player.mode.noun}s"</li>
    if player.rival is not none { <li class="rival">"the rival's boat"</li> }
  </ul>
}
