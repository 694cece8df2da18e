// The picture of the harbor, where the rope curls between the quay and the ferry.
import ../deck
import ../pull
import ../rules/moon
import ../rules/timetable { Sailing }
import ../screen
import ../shapes/motion { Motion }
import ../shapes/points { Point }
import ../shapes/stage { stage_height }
import ../shapes/tangle { Rope, lay_out }
import ./ferry { Ferry }
import ./mate { Mate }
import ./report { Report }
import ./rope { RopeDrawing }
import ./scenery { Backdrop, Foreground, Quay }

const pulled_slack = 0.8
const curling_pace = 11.0
const drifting_pace = 3.5

pub view Harbor() {
  live hour: Sailing = if deck.job is :sailing(_, sailing) { sailing } else { :noon }
  live phase = if deck.job is :sailing(day, _) { moon.phase_on(day) } else { 0 }
  live has_gale = deck.berth?.gale_adds is not none

  <div id="harbor" class="{@hour.name}" class.gale={@has_gale}>
    <svg viewBox="0 0 {screen.stage.width} {stage_height}" role="img" aria-label={described()}>
      <Backdrop stage={screen.stage} phase={@phase} has_gale={@has_gale}/>
      <Quay stage={screen.stage}/>
      <Rigging key={deck.rope_length} rope_length={deck.rope_length}/>
      <Foreground stage={screen.stage}/>
    </svg>
    <Report/>
    if deck.berth is not none { <Mate/> }
  </div>
}

fn described() -> Text {
  if pull.outcome == :adrift { return "A ferry drifts away, trailing her rope" }
  "A rope with {pull.remaining.size.with_noun("loop", "loops")}, from the quay to a ferry"
}

// This eases the rope from each shape to the next. A rope of another length needs a new Rigging.
view Rigging(rope_length: Size) {
  live is_adrift = pull.outcome == :adrift
  live rope = Rope {
    length: rope_length,
    letter_count: deck.letters.size,
    loops: if @is_adrift { [] } else { pull.remaining },
    slack: if pull.step == :tying { 1.0 } else { pulled_slack },
  }

  live target = shape_of(@rope, pull.is_under_way, @is_adrift)
  var motion = Motion.resting_at(shape_of(Rope { length: rope_length }, false, false))

  task ease {
    restart on @target

    pace = if @is_adrift { drifting_pace } else { curling_pace }
    var last_frame = await Window.next_frame()
    while not screen.prefers_stillness() and not @motion.has_reached(@target) {
      now = await Window.next_frame()
      @motion.advance(@target, pace, (now - last_frame) / 1000.0)
      last_frame = now
    }

    @motion = Motion.resting_at(@target)
  }

  <Ferry
    at={@motion.chain[@motion.chain.size - 1]}
    scale={screen.stage.ferry_scale}
    is_dressed={pull.outcome is some(:moored | :perfect)}
  />
  <RopeDrawing chain={@motion.chain} rope={@rope} is_tied={not @is_adrift}/>
}

fn shape_of(rope: Rope, is_pulled: Bool, is_adrift: Bool) -> List<Point> {
  mooring = screen.stage.mooring
  chain = lay_out(rope, if is_pulled { mooring.strained() } else { mooring })
  if is_adrift { screen.stage.cast_adrift(chain) } else { chain }
}
