import icons { Icon }
import site
import widgets/dialog { ConfirmDialog }
import widgets/tabs { Panel, Tabs }
import ./rules/drill { Drill }
import ./session
import ./views/desk { Desk }
import ./views/learn { Learn }
import ./views/logbook { Logbook }

const config = site.Config { base: "./" }

// Her credits and her logbook are cleared only once she has agreed.
claim before session.start_over() { dialog.confirm returned true }
claim never uses Drill.new except [session.start_over]

// Sending a reply and moving on are separate acts, and nothing else on the page does either.
claim never uses Drill.reply except [session.reply]
claim never uses Drill.advance except [session.advance]

table Screen | title: Str {
  desk       | "Quote desk"
  learn      | "Learn"
  logbook    | "Logbook"
}

view Page() {
  var screen = Screen.desk

  <header class="masthead">
    <h1><Icon name={icons.plane_takeoff}/>"Chargeable Weight Practice"</h1>
    <Tabs
      id="screens"
      aria-label="Screens"
      items={Screen.all}
      selected={@screen}
      on.select={@screen = value}
    >
      view label(tab) { {tab.title} }
    </Tabs>
  </header>
  <main>
    <Panel id="screens">
      // The desk is only hidden, so that a half-worked quote is still there when she comes back.
      <div hidden={@screen != :desk}><Desk/></div>
      if @screen == :learn { <Learn/> }
      if @screen == :logbook { <Logbook/> }
    </Panel>
  </main>
  <ConfirmDialog/>
}
