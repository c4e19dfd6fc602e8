import icons { Icon }
import site
import ./views/desk { Desk }

const config = site.Config { base: "./" }

view Page() {
  <header class="masthead">
    <h1><Icon name={icons.plane_takeoff}/>"Chargeable Weight Practice"</h1>
  </header>
  <main><Desk/></main>
}
