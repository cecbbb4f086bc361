import calls { CallError }
import icons { Icon }
import widgets/tooltips
import ./parts/atlas { Atlas }
import ./screens/building

pub view Shell(children: view()) {
  <div class="shell">
    <header>
      <a class="brand" href="/"><Icon name={icons.map_pin_house}/>"House History Index"</a>
    </header>
    children()
    <tooltips.Tooltips/>
  </div>
}

view Home() at "/" in Shell {
  <Atlas><h1>"Larkholt"</h1></Atlas>
}

view NotFound(error: CallError) at else in Shell {
  <title>"Not found"</title>
  <main class="flow narrow">
    <h1>{error.message}</h1>
    <p><a href="/">"Back to the map"</a></p>
  </main>
}
