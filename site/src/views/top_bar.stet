import icons { Icon }
import ../state/editor
import ./controls { IconButton }
import ./export_dialog { ExportDialog }
import ./transport { Transport }

pub view TopBar() {
  var is_exporting = false

  <header class="top-bar">
    <h1><Icon name={icons.audio_lines}/>"Music Under Speech"</h1>
    <Transport/>
    <div class="buttons">
      <IconButton
        icon={icons.undo_2}
        label="Undo"
        disabled={not editor.history.can_undo()}
        on.click={editor.go_back()}
      />
      <IconButton
        icon={icons.redo_2}
        label="Redo"
        disabled={not editor.history.can_redo()}
        on.click={editor.go_forward()}
      />
      <button on.click={@is_exporting = true}><Icon name={icons.download}/>"Export"</button>
    </div>
  </header>
  if @is_exporting { <ExportDialog on.close={@is_exporting = false}/> }
}
