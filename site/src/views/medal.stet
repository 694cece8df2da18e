import icons { Icon }

import ../rules/berth { Outcome }

// An anchor for a rope that held, and a star for one that matched the bosun.
pub view Medal(outcome: Outcome?) {
  if outcome == :moored {
    <span class="medal" role="img" aria-label="moored"><Icon name={icons.anchor}/></span>
  } else if outcome == :perfect {
    <span class="medal perfect" role="img" aria-label="perfect"><Icon name={icons.star}/></span>
  }
}
