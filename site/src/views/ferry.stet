// The ferry is drawn about the hole in her bow where the rope comes aboard, so she follows its end.
import ../shapes/points { Point, point }

pub view Ferry(at: Point, scale: F64, is_dressed: Bool) {
  <g class="ferry" transform="translate({at.written()}) scale({scale})">
    <g class="rolling">
      <path class="mast" d="M62-78V-132M52-116H72"/>
      <path class="pennant" d="M62-132L90-125L62-118Z"/>
      <Funnel/>
      if is_dressed { <Bunting/> }
      <Cabins/>
      <path class="hull" d="M-26-18Q60-8 244-12L234 80H30Q2 40-26-18Z"/>
      <path class="boot" d="M8 42H238L234 80H30Z"/>
      <path class="rail" d="M-26-18Q60-8 244-12"/>
      <text x="126" y="23">"ANAGRAM"</text>
      <circle class="hawse" r="9"/>
    </g>
  </g>
}

view Funnel() {
  for puff in 0..3 {
    <circle class="smoke" cx="156" cy="-112" r="9" style.animation-delay="{-1400 * puff}ms"/>
  }
  <path class="funnel" d="M134-50L140-108H170L174-50Z"/>
  <path class="soot" d="M139-98L140-108H170L171-98Z"/>
}

// She's dressed with flags from her bow to her masthead, and on to her stern, once she's moored.
view Bunting() {
  <g class="bunting">
    <Flags from={point(-24.0, -20.0)} to={point(62.0, -130.0)}/>
    <Flags from={point(62.0, -130.0)} to={point(232.0, -56.0)}/>
  </g>
}

view Flags(from: Point, to: Point) {
  <path class="halyard" d="M{from.written()}L{to.written()}"/>
  for flag in 0..7 {
    left = from.toward(to, (F64(flag) + 0.15) / 7.0)
    right = from.toward(to, (F64(flag) + 0.85) / 7.0)
    tip = left.toward(right, 0.5).plus(point(3.0, 19.0))
    <path
      class="flag twine-{flag}"
      style.animation-delay="{60 * flag}ms"
      d="M{left.written()}L{right.written()}L{tip.written()}Z"
    />
  }
}

view Cabins() {
  <path class="cabin" d="M46-50L42-80H110V-50Z"/>
  <path class="cabin" d="M26-8L34-52H226V-8Z"/>
  <path class="rail" d="M36-80H116M28-52H232"/>
  for pane in 0..3 {
    <rect class="window" x={52 + 19 * pane} y="-73" width="14" height="13" rx="2"/>
  }
  for pane in 0..6 {
    <rect class="window" x={46 + 24 * pane} y="-41" width="16" height="17" rx="4"/>
  }
  <circle class="lifebuoy" cx="206" cy="-32" r="9" pathLength="8"/>
}
