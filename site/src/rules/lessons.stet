// Four small berths, each of which teaches one rule. Each opens with a phrase already on the rope.
import ./berth { Berth }
import ./phrases { Gear }
import ./reading { words_in }

pub table Lesson | title: Str                 | rope_length: Size | opening: Str | locker: Str {
  interlock      | "Interlocking loops grip"  | 5                 | "onion"      | "level noon onion"
  nest           | "Nested loops slip"        | 6                 | "redder"     | "church coffee letter redder"
  order          | "Letters pair in order"    | 6                 | "needed"     | "cheese needed pepper seeded"
  reach          | "Loops reach across words" | 8                 | "boat "      | "boat oats sea tar"
}

pub fn Lesson.berth(self) -> Berth {
  gear = Gear { locker: words_in(@locker), rope_length: @rope_length }
  Berth.for_gear(gear, 100) else panic("a lesson's locker has no grip in it")
}

pub table teaching(lesson: Lesson) -> Str {
  :interlock => """
    You’re the deckhand, and you moor the ferry with words. Two matching letters are pinched into a
    loop. In ONION the loops’ ends alternate, O N O N, so they grip each other. Let the ferry pull!
    """
  :nest      => """
    In REDDER each loop lies wholly inside another, so none of them grips. Nor do loops that lie side
    by side. Watch them run out, and then swap it for a word that holds.
    """
  :order     => """
    The first E pairs with the second, and a third has to wait for a fourth. So NEEDED doesn’t grip,
    though it ends in E D E D. Which of these words does?
    """
  :reach     => """
    Spaces take up no rope. Your grip is the number of pairs of loops that interlock, and each is a
    dot on the chart. Add a word to BOAT, so that three loops all grip each other.
    """
}
