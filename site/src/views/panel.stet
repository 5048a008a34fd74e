// What's beside the map.
import ./findings { Findings }
import ./verdict { VerdictBox }

pub view Panel() {
  <aside>
    <VerdictBox/>
    <div class="details"><Findings/></div>
  </aside>
}
