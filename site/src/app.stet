// Pour chocolate from jar to jar, and raise a head of froth.
import ./about { About }
import ./controls { Controls }
import ./keys
import ./panel
import ./serving { Serving }
import ./sound { SoundButton }
import ./stage { Stage }

view Page() {
  <main class="app dark" on.keydown={keys.press(event)}>
    <header>
      <h1>"Chocolate " <em>"from a Height"</em></h1>
      <p>"Maya cooks raised a prized foam on their chocolate by pouring it from jar to jar."</p>
    </header>
    <Stage/>
    <Serving/>
    <Controls/>
    <aside aria-label="The figures">
      <panel.Head/>
      <panel.Guests/>
      <panel.Ledger/>
      <panel.Pours/>
      <footer on.keydown={keys.keep_for_button(event)}><About/><SoundButton/></footer>
    </aside>
  </main>
}
