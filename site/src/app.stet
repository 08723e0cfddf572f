import widgets/toasts { ToastList }
import widgets/tooltips { Tooltips }
import ./state/commands
import ./views/timeline { Timeline }
import ./views/top_bar { TopBar }

view Page() {
  <div class="app dark" on.keydown={commands.press(event)}>
    <TopBar/>
    <main><Timeline/></main>
    <Tooltips/>
    <ToastList/>
  </div>
}
