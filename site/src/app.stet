import ./deck
import ./views/harbor { Harbor }

view Page() {
  <main>
    <Harbor/>
    <label>"Your phrase" <input value={deck.typed} on.input={deck.set_typed(value)}/></label>
  </main>
}
