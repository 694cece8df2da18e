// The picture of the harbor, where the rope curls between the quay and the ferry.
import ../deck
import ../rules/moon
import ../rules/timetable { Sailing }
import ../screen
import ../shapes/motion { Motion }
import ../shapes/stage { stage_height }
import ../shapes/tangle { Rope, lay_out }
import ./ferry { Ferry }
import ./rope { RopeDrawing }
import ./scenery { Backdrop, Foreground, Quay }

pub view Harbor() {
  live hour: Sailing = if deck.job is :sailing(_, sailing) { sailing } else { :noon }
  live phase = if deck.job is :sailing(day, _) { moon.phase_on(day) } else { 0 }

  <svg
    id="harbor"
    class="{@hour.name}"
    viewBox="0 0 {screen.stage.width} {stage_height}"
    role="img"
    aria-label="A rope with {deck.loops.size.with_noun("loop", "loops")}, from the quay to a ferry"
  >
    <Backdrop stage={screen.stage} phase={@phase}/>
    <Quay stage={screen.stage}/>
    <Rigging key={deck.rope_length} rope_length={deck.rope_length}/>
    <Foreground stage={screen.stage}/>
  </svg>
}

// This eases the rope from each shape to the next. A rope of another length needs a new Rigging.
view Rigging(rope_length: Size) {
  live target = lay_out(
    Rope { length: rope_length, letter_count: deck.letters.size, loops: deck.loops, slack: 1.0 },
    screen.stage.mooring,
  )
  var motion = Motion.resting_at(
    lay_out(
      Rope { length: rope_length, letter_count: 0, loops: [], slack: 1.0 },
      screen.stage.mooring,
    )
  )

  task ease {
    restart on @target

    var last_frame = await Window.next_frame()
    while not screen.prefers_stillness() and not @motion.has_reached(@target) {
      now = await Window.next_frame()
      @motion.advance(@target, 11.0, (now - last_frame) / 1000.0)
      last_frame = now
    }

    @motion = Motion.resting_at(@target)
  }

  <Ferry at={@motion.chain[@motion.chain.size - 1]} scale={screen.stage.ferry_scale}/>
  <RopeDrawing chain={@motion.chain} rope_length={rope_length}/>
}
