// The cap diagram, to look at closely, to download or to print.
import browser
import icons { Icon }
import extra/zoomable { Zoomable }
import ../state/files
import ./diagram { Diagram }
import ./size_chart { SizeSelect }

pub view DiagramScreen() {
  <main class="flow">
    <header>
      <hgroup>
        <h2>"Cap diagram"</h2>
        <p>"The cap from above, nose up. The small numbers are those of the channel table."</p>
      </hgroup>
      <div class="row">
        <SizeSelect/>
        <button on.click={Window.print()}><Icon name={icons.printer}/>"Print"</button>
        <button class="primary" on.click={download()}>
          <Icon name={icons.download}/>"Download SVG"
        </button>
      </div>
    </header>
    <Zoomable class="sheet" label="Cap diagram"><Diagram/></Zoomable>
  </main>
}

fn download() {
  drawing = document.get_element_by_id("diagram") else panic("the diagram is beside its button")
  files.download_diagram(XMLSerializer().serialize_to_string(drawing))
}
