// What the deckhand has been asked to do, and the way to the other jobs of the same kind.
import locale
import time { Date }

import ../deck
import ../log
import ../rules/moon
import ../rules/timetable { Sailing }
import ./medal { Medal }

pub view Orders() {
  <section class="orders">
    match deck.job {
      :sailing(day, sailing) => <SailingOrders day={day} chosen={sailing}/>
      :practice => {
        <h2>"The practice rope"</h2>
        <p>
          "There’s no tide here, and no locker. Tie any letters that you like, such as your name."
        </p>
      }
    }
  </section>
}

view SailingOrders(day: Date, chosen: Sailing) {
  <hgroup>
    <h2>{moon.tide_on(day).title}</h2>
    <p>{locale.date(day, :full)}</p>
  </hgroup>
  <div class="segmented" role="group" aria-label="Sailings">
    for sailing in Sailing.all {
      <button aria-pressed={sailing == chosen} on.click={deck.take_up(:sailing(day, sailing))}>
        {sailing.title}
        <Medal outcome={log.entry_for(:sailing(day, sailing)).standing()}/>
      </button>
    }
  </div>
  if deck.berth is some(berth) {
    <p class="demand">
      "This tide demands a grip of " <strong>"{berth.demand}"</strong> " from "
      <strong>"{berth.gear.rope_length} letters"</strong> " of rope."
    </p>
  }
}
