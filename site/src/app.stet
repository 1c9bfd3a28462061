import widgets/toasts
import widgets/tooltips
import ./state/keyboard
import ./views/header { Header }
import ./views/sidebar { Sidebar }
import ./views/stage { Stage }

view Page() {
  <div class="app" on.keydown={keyboard.press_anywhere(event)}>
    <Header/>
    <main class="designer">
      <Stage/>
      <Sidebar/>
    </main>
    <toasts.ToastList/>
    <tooltips.Tooltips/>
  </div>
}
