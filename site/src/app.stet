import calls { CallError }
import icons { Icon }
import router
import widgets/dialog
import widgets/toasts
import widgets/tooltips
import ./parts/tools { Tools }
import ./records
import ./saving
import ./screens/building
import ./screens/catalogue
import ./screens/directory
import ./screens/find
import ./screens/source
import ./screens/streets
import ./screens/undecided
import ./unreadable

// The records are never replaced wholesale unless someone has just agreed to it.
claim before records.replace_all(_) { dialog.confirm returned true }

// Nor are unreadable ones discarded.
claim before unreadable.discard(_) { dialog.confirm returned true }

// Nothing is saved in any other way than by a change, by those two, or by Undo and Redo.
claim never uses Storage.set except [
  records.apply,
  records.replace_all,
  records.step_back,
  records.step_forward,
  unreadable.discard,
]

// Each of those first makes sure that this tab has heard of all that's saved.
claim before Storage.set(_, _, _) { saving.catch_up_or_refuse returned true }

pub view Shell(children: view()) {
  <div class="shell">
    <header>
      <a class="brand" href="/"><Icon name={icons.map_pin_house}/>"House History Index"</a>
      <Navigation/>
      <Tools/>
    </header>
    <SavingAlert/>
    children()
    <dialog.ConfirmDialog/>
    <toasts.ToastList/>
    <tooltips.Tooltips/>
  </div>
}

view Navigation() {
  live section = router.segments().first() else ""

  <nav>
    <a href="/" aria-current={if @section == "" { "page" }}>
      <Icon name={icons.search}/>"Find"
    </a>
    <a href="/sources" aria-current={if @section is "sources" | "directories" { "page" }}>
      <Icon name={icons.library}/>"Sources"
    </a>
    <a href="/streets" aria-current={if @section == "streets" { "page" }}>
      <Icon name={icons.signpost}/>"Streets"
    </a>
    <a href="/undecided" aria-current={if @section == "undecided" { "page" }}>
      <Icon name={icons.split}/>"To decide ({records.undecided.size})"
    </a>
  </nav>
}

// The slot has its own notice for a save that has just failed.
view SavingAlert() {
  match saving.standing {
    :overtaken => <p class="alert danger pinned" role="alert">
      "Another tab has saved since this one failed to, so nothing more can be changed here. Use Backup to download this tab’s unsaved records, then reload to go on from the other tab’s. Opening that copy later would replace the other tab’s work."
    </p>
    :crowded_out => <p class="alert danger pinned" role="alert">
      "Your changes aren’t saved, and records that can’t be read are taking up room. Use Backup to download those, and to discard them."
    </p>
    :unreadable => <p class="alert danger" role="alert">
      "The saved records can’t be read, so this is the sample. Use Backup to download them, or to open a copy."
    </p>
    :unsaved | :in_step => {}
  }
}

view NotFound(error: CallError) at else in Shell {
  <title>"Not found"</title>
  <main class="flow narrow">
    <h1>{error.message}</h1>
    <p><a href="/">"Back to the map"</a></p>
  </main>
}
