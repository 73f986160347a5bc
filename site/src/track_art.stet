// Histories drawn as tracks along which the ticks run, with the chute as an arrow back in time.
import ./chronicle { Event, events_of }
import ./envelope { Envelope }
import ./frame { ticks_back }
import ./history { History, closing_tick }
import ./report { Track }

fn x_of(tick: Int) -> Int { 50 + tick * 51 }

table y_of(track: Track) -> Int {
  :upper => 72
  :lower => 168
}

// This shows what the chute does, while there's no history to draw.
pub view BlankTrack() {
  <svg viewBox="0 0 900 145" aria-hidden="true">
    <Return from={:upper} to={:upper} class="unknown"/>
    <g transform="translate(0 {y_of(:upper)})"><Rails/></g>
    <text class="note" x={x_of(0)} y="79">"out"</text>
    <text class="note" x={x_of(ticks_back)} y="79">"in"</text>
    <text class="note" x={x_of(ticks_back / 2)} y="118">"ten ticks back"</text>
  </svg>
}

pub view SingleTrack(history: History, tick: Int) {
  <svg viewBox="0 0 900 145" role="img" aria-label="One track, which loops back on itself">
    <Return from={:upper} to={:upper} class="closed"/>
    <TrackArt history={history} track={:upper} tick={tick}/>
    <text class="note closed" x={x_of(ticks_back / 2)} y="118">"the loop closes"</text>
  </svg>
}

pub view ParallelTracks(upper: History, lower: History, playing: Track, tick: Int) {
  <svg
    viewBox="0 0 900 240"
    role="img"
    aria-label="Two parallel tracks, which contradict each other"
  >
    <Return from={:upper} to={:lower} class="crossed"/>
    if lower.is_consistent() {
      <Return from={:lower} to={:lower} class="closed"/>
    } else if lower.entered() == upper.emerged() {
      <Return from={:lower} to={:upper} class="crossed"/>
    }
    <TrackArt history={upper} track={:upper} tick={if playing == :upper { tick } else { none }}/>
    <TrackArt history={lower} track={:lower} tick={if playing == :lower { tick } else { none }}/>
    <text class="unequal" x={x_of(0)} y="133">"≠"</text>
  </svg>
}

// `tick` is none unless this is the track that the room is playing.
view TrackArt(history: History, track: Track, tick: Int?) {
  live events = events_of(history).filter(event => event.happening is not :emerges | :enters)

  <g class={track.name} transform="translate(0 {y_of(track)})">
    <Rails now={tick}/>
    <g class="out" transform="translate({x_of(0)} 0) scale(0.75)">
      <Envelope contents={history.emerged()}/>
    </g>
    <g class="in" transform="translate({x_of(ticks_back)} 0) scale(0.75)">
      <Envelope contents={history.entered()}/>
    </g>
    for at in 0..=closing_tick {
      <g data-tick={at} transform="translate({x_of(at)} {if track == :upper { -50 } else { 52 }})">
        <Markers events={@events.filter(event => event.tick == at)}/>
      </g>
    }
  </g>
}

view Rails(now: Int? = none) {
  <rect
    class="bed"
    x={x_of(0)}
    y="-15"
    width={x_of(closing_tick) - x_of(0) + 24}
    height="30"
    rx="15"
  />
  for tick in 0..=closing_tick {
    if tick == 0 or tick == ticks_back {
      <circle class="portal" class.now={now == tick} cx={x_of(tick)} r="32"/>
    } else {
      <circle class="stop" class.now={now == tick} cx={x_of(tick)} r="18"/>
      <text class="count" class.now={now == tick} x={x_of(tick)} y="6">"{tick}"</text>
    }
  }
}

// Events that share a tick stand side by side, and shrink to make room.
view Markers(events: [Event]) {
  live scale = if events.size > 1 { 1.3 / F64(events.size) } else { 1.0 }

  for index, event in events key index {
    <g class="marker" transform="scale({@scale}) translate({(2 * index + 1 - events.size) * 22} 0)">
      <g transform="translate(0 7) scale(0.55)"><Envelope contents={event.letter}/></g>
      <text y="-9">
        match event.happening {
          :arrives => "post"
          :lands(tray) => "tray {tray.label}"
          :falls => "floor"
          :emerges | :enters => {}
        }
      </text>
    </g>
  }
}

// An arrow from the hatch on one track to the chute's mouth on the same track or the other.
view Return(from: Track, to: Track, ...g) {
  live left = x_of(0) + 40
  live right = x_of(ticks_back) - 24
  live start = y_of(from) + 22 * inward(from)
  live end = y_of(to) + 27 * inward(to)
  live sag = if from == to { 45 * inward(from) } else { 0 }

  <g data-return="{from.name} to {to.name}" ...>
    <path
      class="shaft"
      d="M {@right} {@start} C {@right - 110} {@start + @sag} {@left + 110} {@end + @sag} {@left} {@end}"
    />
    <path
      class="head"
      transform="translate({@left} {@end}) rotate({@sag / 2})"
      d="M -16 0 L 4 -10 V 10 Z"
    />
  </g>
}

// The way from a track toward the gap between the two.
table inward(track: Track) -> Int {
  :upper => 1
  :lower => -1
}
