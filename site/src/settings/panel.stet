// The panel beside the charts, where every assumption can be seen and changed.
import widgets/tabs
import ../store
import ./feed_tab { FeedTab }
import ./grass_tab { GrassTab }
import ./herd_tab { HerdTab }
import ./prices_tab { PricesTab }
import ./rain_tab { RainTab }
import ./winter_tab { WinterTab }

table Topic | label: Str {
  herd      | "Herd"
  grass     | "Grass"
  rain      | "Rain"
  prices    | "Prices"
  feed      | "Feed"
  winter    | "Winter"
}

pub view Assumptions() {
  var topic = Topic.herd

  <aside id="assumptions" tabindex="-1" class="assumptions" aria-label="Assumptions">
    <h2>"Your ranch and your guesses"</h2>
    if store.ranch.name == store.first_visit.ranch.name {
      <p id="sample-note">
        "{store.ranch.name} is invented. Type your own numbers over it, and they're kept in this browser."
      </p>
    }
    <tabs.Tabs
      id="topics"
      aria-label="Topics"
      items={Topic.all}
      selected={@topic}
      on.select={@topic = value}
    >
      view label(choice) { {choice.label} }
    </tabs.Tabs>
    <tabs.Panel id="topics" class="groups">
      match @topic {
        :herd => <HerdTab/>
        :grass => <GrassTab/>
        :rain => <RainTab/>
        :prices => <PricesTab/>
        :feed => <FeedTab/>
        :winter => <WinterTab/>
      }
    </tabs.Panel>
  </aside>
}
