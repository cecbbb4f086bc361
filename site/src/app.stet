import calls { CallError }
import icons { Icon }
import router
import widgets/toasts
import widgets/tooltips
import ./parts/tools { Tools }
import ./screens/building
import ./screens/find
import ./screens/source

pub view Shell(children: view()) {
  <div class="shell">
    <header>
      <a class="brand" href="/"><Icon name={icons.map_pin_house}/>"House History Index"</a>
      <Navigation/>
      <Tools/>
    </header>
    children()
    <toasts.ToastList/>
    <tooltips.Tooltips/>
  </div>
}

view Navigation() {
  live section = router.segments().first() else ""

  <nav>
    <a href="/" aria-current={if @section == "" { "page" }}>
      <Icon name={icons.search}/>"Find"
    </a>
  </nav>
}

view NotFound(error: CallError) at else in Shell {
  <title>"Not found"</title>
  <main class="flow narrow">
    <h1>{error.message}</h1>
    <p><a href="/">"Back to the map"</a></p>
  </main>
}
