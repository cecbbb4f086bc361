// The buttons at the end of the top bar.
import icons { Icon }
import ../records
import ./backup { Backup }

pub view Tools() {
  var shows_backup = false

  <div class="row tools">
    <button
      class="ghost icon"
      aria-label="Undo"
      data-tip="Undo"
      disabled={not records.can_undo}
      on.click={records.step_back()}
    >
      <Icon name={icons.undo_2}/>
    </button>
    <button
      class="ghost icon"
      aria-label="Redo"
      data-tip="Redo"
      disabled={not records.can_redo}
      on.click={records.step_forward()}
    >
      <Icon name={icons.redo_2}/>
    </button>
    <button
      class="ghost icon"
      aria-label="Backup"
      data-tip="Back up, restore or start over"
      on.click={@shows_backup = true}
    >
      <Icon name={icons.archive}/>
    </button>
  </div>
  if @shows_backup { <Backup on.close={@shows_backup = false}/> }
}
