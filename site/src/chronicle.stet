// The things that happen in a history, for the tracks to show and to put into words.
import ./capitals { capitalized }
import ./frame { ticks_back }
import ./history { History }
import ./letter { Letter, describe }
import ./room { Tray }

pub type Happening = emerges | arrives | lands(Tray) | falls | enters

// The chute's two moments are events even when there's no letter in them.
pub data Event { tick: Int, letter: Letter?, happening: Happening }

pub fn events_of(history: History) -> List<Event> {
  var events: List<Event> = [Event { tick: 0, letter: history.emerged(), happening: :emerges }]
  var posted = 0
  for frame in history.frames {
    for item in frame.items {
      happening: Happening = match history.room.tiles[item.square] {
        :slot(_) if frame.posted > posted => :arrives
        :tray(tray) => :lands(tray)
        :floor => :falls
        else => continue
      }

      events.push(Event { tick: frame.tick, letter: item.letter, happening })
    }

    posted = frame.posted
  }

  events.push(Event { tick: ticks_back, letter: history.entered(), happening: :enters })
  events
}

pub fn narrate(history: History, tick: Int) -> Text {
  events_of(history).filter(event => event.tick == tick).map(sentence).join(" ")
}

fn sentence(event: Event) -> Text {
  deed: Text = match event.happening {
    :emerges => "comes out of the chute"
    :arrives => "arrives in the post"
    :lands(tray) => "lands in tray {tray.label}"
    :falls => "falls on the floor"
    :enters => "goes into the chute"
  }

  "{capitalized(describe(event.letter))} {deed}."
}
