import ./deck
import ./views/chart { Chart }
import ./views/harbor { Harbor }

view Page() {
  <main>
    <Harbor/>
    <Chart/>
    <label>"Your phrase" <input value={deck.typed} on.input={deck.set_typed(value)}/></label>
  </main>
}
