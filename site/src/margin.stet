// Everything below the boat: the choice of channel, and its chart.
import widgets/tabs
import ./channel { Channel }
import ./chart { Chart }
import ./player

pub view Margin() {
  <div class="margin">
    <section class="waters" aria-label="The course">
      <tabs.Tabs
        id="channels"
        aria-label="Channels"
        items={Channel.all}
        selected={player.water}
        on.select={player.choose(value)}
      >
        view label(water) { {water.title} }
      </tabs.Tabs>
      <tabs.Panel id="channels" class="plot"><Chart/></tabs.Panel>
    </section>
  </div>
}
