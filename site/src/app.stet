import icons { Icon }
import site
import ./session
import ./views/message { Message }
import ./views/rate_card { RateCard }

const config = site.Config { base: "./" }

view Page() {
  <header class="masthead">
    <h1><Icon name={icons.plane_takeoff}/>"Chargeable Weight Practice"</h1>
  </header>
  <main>
    <div class="desk">
      <Message case={session.current}/>
      <RateCard case={session.current}/>
    </div>
  </main>
}
