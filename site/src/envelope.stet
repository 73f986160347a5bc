// Drawings of letters. Each stamp has a shape of its own, so that none is told by color alone.
import ./letter { Letter, Stamp, describe }

const question_mark = "M -18 -6 a 7 7 0 1 1 11 5.5 q -4 2.5 -4 5 m 0 8 v 0.1"
const exclamation_mark = "M -11 -13 v 17 m 0 8.5 v 0.1"

// This is 60 by 42, centered on the origin. Where there's no letter, it's a dashed outline.
pub view Envelope(contents: Letter?) {
  <g class="envelope" data-letter={describe(contents)}>
    if contents is some(letter) {
      <rect
        class="paper"
        class.golden={letter.is_reply}
        x="-30"
        y="-21"
        width="60"
        height="42"
        rx="4"
      />
      <path class="sign" d={if letter.is_reply { exclamation_mark } else { question_mark }}/>
      if letter.is_red {
        <g transform="translate(16 -9) scale(0.8)"><Mark stamp={:red}/></g>
      }
      if letter.is_blue {
        <g transform="translate(16 9) scale(0.8)"><Mark stamp={:blue}/></g>
      }
    } else {
      <rect class="absent" x="-29" y="-20" width="58" height="40" rx="4"/>
    }
  </g>
}

// An envelope to put in a line of text.
pub view EnvelopeIcon(contents: Letter?) {
  <svg viewBox="-32 -23 64 46" aria-hidden="true"><Envelope contents={contents}/></svg>
}

pub view Mark(stamp: Stamp) {
  match stamp {
    :red => <circle class="red" r="10.5"/>
    :blue => <path class="blue" d="M 0 -13 L 13 0 L 0 13 L -13 0 Z"/>
    :reply => <path class="reply" d="M -4.5 -13 h 9 l -2 16 h -5 Z M -3.5 6 h 7 v 7 h -7 Z"/>
  }
}
