// A started machine: the candidates are tried one by one, and then its histories are played.
import ./history { History, closing_tick }
import ./letter { candidates }
import ./open_order
import ./report { Report, Scene, Track }

const time_to_try = 140ms
const tick_time = 480ms
const pause_between_scenes = 900ms

pub var report: Report? = none

// How many of the report's findings have been shown so far.
pub var tried = 0
pub var tick = 0
pub var is_playing = false
var reel: List<Scene> = []
var scene_index = 0

// This changes whenever a reel is put on, even the same one again, which restarts the clock.
var reels_played = 0

pub live is_trying = @report is some(report) and @tried < report.findings.size
pub live scene: Scene? = @reel.get(@scene_index)
pub live upper = history_on(:upper)
pub live lower = history_on(:lower)
pub live on_stage = if @scene?.track == :lower { @lower } else { @upper }

// What's shown is never about another order, or an order or a machine that has since been changed.
tested claim match @report {
  some(shown) => shown.room.tiles == open_order.machine.tiles()
    and open_order.puzzle is some(puzzle)
    and shown.mailbags == puzzle.mailbags
    and shown.findings.size == puzzle.mailbags.size * candidates(puzzle.stamps).size
    and @reel.all(played => shown.findings.has(played.finding))
  none => @reel.is_empty()
}

fn history_on(track: Track) -> History? {
  shown = try @report
  shown.history_of(Scene { finding: try @scene?.finding, track })
}

pub action start() {
  restart if running

  rewind()
  found = Report(open_order.puzzle else return, open_order.machine)
  @report = found
  while @is_trying {
    await sleep(time_to_try)
    @tried += 1
  }

  open_order.save_score_if_solved()

  // The player may have chosen a try to watch already.
  if @reel.is_empty() { play(found.reel()) }
}

// This is called whenever the open order or its machine changes, so no report is out of date.
pub fn stop() {
  start.stop()
  rewind()
}

fn rewind() {
  @report = none
  @tried = 0
  @reel = []
  @tick = 0
  @is_playing = false
}

pub fn play(scenes: [Scene]) {
  @reel = scenes
  @reels_played += 1
  @scene_index = 0
  @tick = 0
  @is_playing = true
}

// Shows the other track of a contradiction at the same tick, so that the two can be compared.
pub fn switch_to(track: Track) {
  @scene_index = @reel.find_where(other => other.track == track) else return
}

pub fn toggle_pause() {
  history = @on_stage else return
  is_over = @tick >= history.last_busy_tick() and @scene_index == @reel.size - 1
  if is_over and not @is_playing { play(copy @reel) } else { @is_playing = not @is_playing }
}

pub fn seek(wanted: Int) {
  if @scene is none { return }
  @is_playing = false
  @tick = wanted.clamp(0, closing_tick)
}

task run_clock {
  run while @is_playing
  restart on @reels_played, @scene_index

  loop {
    await sleep(tick_time)
    history = @on_stage else return
    if @tick >= history.last_busy_tick() { break }
    @tick += 1
  }

  if @scene_index + 1 < @reel.size {
    await sleep(pause_between_scenes)
    @scene_index += 1
    @tick = 0
  } else {
    @is_playing = false
  }
}
