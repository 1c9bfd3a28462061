import widgets/tabs
import widgets/toasts
import widgets/tooltips
import ./state/keyboard
import ./state/panels
import ./views/channel_table { ChannelTable }
import ./views/diagram_screen { DiagramScreen }
import ./views/header { Header }
import ./views/sidebar { Sidebar }
import ./views/size_tables { SizeTables }
import ./views/stage { Stage }

view Page() {
  <div class="app" on.keydown={keyboard.press_anywhere(event)}>
    <Header/>
    <tabs.Panel id="screens" class="screen">
      match panels.screen {
        :design => <main class="designer"><Stage/><Sidebar/></main>
        :channels => <ChannelTable/>
        :sizes => <SizeTables/>
        :diagram => <DiagramScreen/>
      }
    </tabs.Panel>
    <toasts.ToastList/>
    <tooltips.Tooltips/>
  </div>
}
