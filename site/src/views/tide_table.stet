// The last four weeks of tides, with the medals that were won. Any of those days can be played.
import icons { Icon }
import locale
import time { Date }
import widgets/dialog

import ../deck
import ../log
import ../rules/gale
import ../rules/moon
import ../rules/timetable { Sailing }
import ../today
import ./medal { Medal }
import ./scenery { lit_side }

const days_shown = 28
const weekdays: List<Text> = ["Mon", "Tue", "Wed", "Thu", "Fri", "Sat", "Sun"]

pub view TideTable(on.close) {
  live days =
    List.filled_by(days_shown, i => i + 1 - days_shown).filter_map(n => today.date.plus_days(n))

  fn choose(day: Date) {
    deck.take_up(deck.first_sailing_on(day))
    on.close()
  }

  <dialog.Dialog class="tide-table" aria-label="Tide table" on.close={on.close()}>
    <h2>"Tide table"</h2>
    <p>"The tide runs hardest at the new and the full moon. Pick a day to work its sailings."</p>
    <div class="days">
      for day in @days[..7] key day {
        <small aria-hidden="true">{weekdays[day.weekday() - 1]}</small>
      }
      for day in @days key day { <Day day={day} on.choose={choose(day)}/> }
    </div>
    <footer>
      <span><Medal outcome={:moored}/>" The rope held"</span>
      <span><Medal outcome={:perfect}/>" Matched the bosun"</span>
      <span><GaleMark/>" A gale blows"</span>
      <button on.click={on.close()}>"Close"</button>
    </footer>
  </dialog.Dialog>
}

// The water in a day's box stands as high as the moon's share of its tide.
view Day(day: Date, on.choose) {
  live entries = Sailing.all.map(sailing => log.entry_for(:sailing(day, sailing)))
  live conditions = gale.conditions_on(day)
  live moored = @entries.count(entry => entry.has_held())

  <button
    class="plain day"
    aria-label="{locale.date(day)}: {@conditions}, {@moored} of {@entries.size} moored"
    aria-current={if day == today.date { some("date") } else { none }}
    autofocus={day == today.date}
    on.click={on.choose()}
  >
    <span class="water" style.height="{2 * moon.strength_on(day) - 85}%"></span>
    <b>"{day.day}"</b>
    <svg viewBox="-10 -10 20 20"><circle r="9"/><path d={lit_side(moon.phase_on(day), 8.0)}/></svg>
    if gale.blows_on(day) { <GaleMark/> }
    <span class="medals">
      for number, entry in @entries key number { <Medal outcome={entry.standing()}/> }
    </span>
  </button>
}

view GaleMark() { <span class="gale-mark"><Icon name={icons.wind}/></span> }
