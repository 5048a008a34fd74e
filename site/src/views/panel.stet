// What's beside the map.
import widgets/tabs
import ../state/checker
import ../state/desk
import ../state/sidebar { Topic }
import ./findings { Findings }
import ./handoffs { Handoffs }
import ./lanes { Lanes }
import ./verdict { VerdictBox }

pub view Panel() {
  <aside>
    <VerdictBox/>
    <tabs.Tabs
      id="topics"
      class="topics"
      aria-label="Report"
      items={Topic.all}
      selected={sidebar.topic}
      on.select={sidebar.show(value)}
    >
      view label(topic) {
        "{topic.label} " <span class="badge">"{count_of(topic)}"</span>
      }
    </tabs.Tabs>
    <tabs.Panel id="topics" class="details">
      match sidebar.topic {
        :faults => <Findings/>
        :handoffs => <Handoffs chart={desk.chart} handoffs={sidebar.handoffs}/>
        :lanes => <Lanes key={desk.shelf.position} chart={desk.chart}/>
      }
    </tabs.Panel>
  </aside>
}

fn count_of(topic: Topic) -> Int {
  match topic {
    :faults => checker.standing.open.size
    :handoffs => sidebar.handoffs.size
    :lanes => desk.chart.lanes.size
  }
}
