// Pour chocolate from jar to jar, and raise a head of froth.
import ./controls { Controls }
import ./panel
import ./stage { Stage }

view Page() {
  <main class="app dark">
    <header>
      <h1>"Chocolate " <em>"from a Height"</em></h1>
      <p>"Maya cooks raised a prized foam on their chocolate by pouring it from jar to jar."</p>
    </header>
    <Stage/>
    <Controls/>
    <aside aria-label="The figures">
      <panel.Head/>
      <panel.Ledger/>
      <panel.Pours/>
    </aside>
  </main>
}
