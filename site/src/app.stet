import icons { Icon }
import site
import widgets/dialog { ConfirmDialog }
import widgets/tabs { Panel, Tabs }
import ./views/desk { Desk }
import ./views/learn { Learn }
import ./views/logbook { Logbook }

const config = site.Config { base: "./" }

table Screen | title: Str {
  desk       | "Quote desk"
  learn      | "Learn"
  logbook    | "Logbook"
}

view Page() {
  var screen = Screen.desk

  <header class="masthead">
    <h1><Icon name={icons.plane_takeoff}/>"Chargeable Weight Practice"</h1>
    <Tabs
      id="screens"
      aria-label="Screens"
      items={Screen.all}
      selected={@screen}
      on.select={@screen = value}
    >
      view label(tab) { {tab.title} }
    </Tabs>
  </header>
  <main>
    <Panel id="screens">
      // The desk is only hidden, so that a half-worked quote is still there when she comes back.
      <div hidden={@screen != :desk}><Desk/></div>
      if @screen == :learn { <Learn/> }
      if @screen == :logbook { <Logbook/> }
    </Panel>
  </main>
  <ConfirmDialog/>
}
