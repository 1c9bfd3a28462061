import widgets/tabs
import widgets/toasts
import widgets/tooltips
import ./state/files
import ./state/keyboard
import ./state/panels
import ./state/workspace
import ./views/channel_table { ChannelTable }
import ./views/diagram_screen { DiagramScreen }
import ./views/header { Header }
import ./views/sidebar { Sidebar }
import ./views/size_tables { SizeTables }
import ./views/stage { Stage }

view Page() {
  <div
    class="app"
    on.drop={for file in event.files { files.open_plan(file) }}
    on.keydown={keyboard.press_anywhere(event)}
  >
    <Header/>
    if workspace.is_unreadable {
      <p class="alert warning" role="alert">
        "The plan that was saved in this browser can't be read, so this is an example."
      </p>
    }
    <tabs.Panel id="screens" class="screen">
      match panels.screen {
        :design => <main class="designer"><Stage/><Sidebar/></main>
        :channels => <ChannelTable/>
        :sizes => <SizeTables/>
        :diagram => <DiagramScreen/>
      }
    </tabs.Panel>
    <toasts.ToastList/>
    <tooltips.Tooltips/>
  </div>
}
