import widgets/toasts
import widgets/tooltips
import ./views/header { Header }
import ./views/sidebar { Sidebar }
import ./views/stage { Stage }

view Page() {
  <div class="app">
    <Header/>
    <main class="designer">
      <Stage/>
      <Sidebar/>
    </main>
    <toasts.ToastList/>
    <tooltips.Tooltips/>
  </div>
}
