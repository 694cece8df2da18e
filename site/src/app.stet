import icons { Icon }
import widgets/tabs
import widgets/toasts

import ./deck
import ./log
import ./rules/berth { Berth }
import ./screen
import ./sound
import ./today
import ./views/chart { Chart }
import ./views/harbor { Harbor }
import ./views/locker { Locker }
import ./views/orders { Orders }
import ./views/phrase_form { PhraseForm }
import ./views/pointing
import ./views/tries { Tries }
import ./views/word_order { WordOrder }

// The page logs no try that a berth hasn't judged.
claim before log.record(_, trial) { Berth.try_phrase returned some(trial) }

table Section | title: Str {
  lessons     | "Lessons"
  tides       | "Today’s tide"
  practice    | "Practice"
}

live section: Section = match deck.job {
  :lesson(_) => :lessons
  :sailing(_, _) => :tides
  :practice => :practice
}

fn open(chosen: Section) {
  deck.take_up(match chosen {
    :lessons => :lesson(deck.lesson_to_do() else :interlock)
    :tides => deck.first_sailing_on(today.date)
    :practice => :practice
  })
}

view Page() {
  <pointing.Area class="page">
    <header>
      <hgroup>
        <h1>"A Hitch in the Word"</h1>
        <p>"Matching letters make loops. Loops that interlock grip."</p>
      </hgroup>
      <tabs.Tabs
        id="jobs"
        aria-label="Jobs"
        items={Section.all}
        selected={@section}
        on.select={open(value)}
      >
        view label(tab) { {tab.title} }
      </tabs.Tabs>
      <button
        class="ghost icon"
        aria-label="Sound"
        aria-pressed={sound.is_on}
        on.click={sound.switch()}
      >
        <Icon name={if sound.is_on { icons.volume_2 } else { icons.volume_x }}/>
      </button>
    </header>
    <main>
      <tabs.Panel id="jobs" class="quayside">
        <Pictures/>
        <div class="controls">
          <Orders/>
          <PhraseForm/>
          if deck.berth is some(berth) { <Tries berth={berth}/> }
        </div>
      </tabs.Panel>
    </main>
    <toasts.ToastList/>
  </pointing.Area>
}

// On a phone the locker comes straight after the harbor, so that both fit on the screen. It's moved
// here and not in a style sheet, so that Tab goes in the order that things are seen.
view Pictures() {
  live gear_between = if screen.is_narrow { deck.berth?.gear } else { none }

  <div class="picture">
    <Harbor/>
    if @gear_between is none { <Chart/><WordOrder/> }
  </div>
  if @gear_between is some(gear) {
    <Locker gear={gear}/>
    <div class="picture"><Chart/><WordOrder/></div>
  }
}
