import ../map/town_map { TownMap }
import ../rules/town { BuildingId }

// A pane to read, with the map beside it.
pub view Atlas(children: view(), sure: [BuildingId] = [], maybe: [BuildingId] = []) {
  <main class="atlas">
    <article class="pane">children()</article>
    <TownMap sure={sure} maybe={maybe}/>
  </main>
}
