// The panel under the room, which tells the story of the history that's being played.
import icons { Icon }
import ./capitals { capitalized }
import ./chronicle { narrate }
import ./history { History, closing_tick }
import ./inquiry { Outcome }
import ./letter { describe }
import ./playback
import ./report { Track }
import ./track_art { BlankTrack, ParallelTracks, SingleTrack }

pub view Tracks() {
  <section class="tracks" aria-label="The tracks">
    if playback.scene is some(scene)
        and playback.upper is some(upper)
        and playback.lower is some(lower) {
      <Controls history={if scene.track == :upper { upper } else { lower }}/>
      if scene.finding.fits() {
        <Agreement history={upper} outcome={scene.finding.trial.outcome}/>
      } else {
        <Contradiction upper={upper} lower={lower} playing={scene.track}/>
      }
    } else {
      <p class="caption">
        "Letters move one square a tick. One that reaches the chute early waits for its hatch, "
        "which opens once, at tick 10."
      </p>
      <div class="picture"><BlankTrack/></div>
    }
  </section>
}

view Controls(history: History) {
  <div class="controls">
    <button
      class="icon"
      aria-label={if playback.is_playing { "Pause" } else { "Play" }}
      on.click={playback.toggle_pause()}
    >
      if playback.is_playing { <Icon name={icons.pause}/> } else { <Icon name={icons.play}/> }
    </button>
    <input
      type="range"
      aria-label="Tick"
      min="0"
      max={closing_tick}
      value={playback.tick}
      on.input={playback.seek(value)}
    />
    <p class="narration"><b>"Tick {playback.tick}"</b> " {narrate(history, playback.tick)}"</p>
  </div>
}

view Agreement(history: History, outcome: Outcome) {
  <p class="caption">
    "{capitalized(describe(history.emerged()))} comes out at tick 0, "
    "and {describe(history.entered())} goes in at tick 10."
  </p>
  <div class="picture"><SingleTrack history={history} tick={playback.tick}/></div>
  if outcome is :unfilled(complaint) {
    <p class="caption unfilled">{complaint.sentence()}</p>
  } else {
    <p class="caption filled">"This history fills the order."</p>
  }
}

view Contradiction(upper: History, lower: History, playing: Track) {
  <TrackButton track={:upper}>
    "Suppose "
    <b>{describe(upper.emerged())}</b>
    " comes out. Then "
    <b>{describe(upper.entered())}</b>
    " goes in."
  </TrackButton>
  <div class="picture">
    <ParallelTracks upper={upper} lower={lower} playing={playing} tick={playback.tick}/>
  </div>
  <TrackButton track={:lower}>
    "So " <b>{describe(lower.emerged())}</b> " came out instead. "
    if lower.is_consistent() {
      "That’s a different history, and it fits."
    } else {
      "But then " <b>{describe(lower.entered())}</b> " goes in."
    }
  </TrackButton>
}

view TrackButton(track: Track, children: view()) {
  <button
    class="plain caption"
    aria-pressed={playback.scene?.track == track}
    on.click={playback.switch_to(track)}
  >
    children()
  </button>
}
