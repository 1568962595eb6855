// Generated rehearsals, in which someone who is invited sends requests that no real device would.
import ./actions { Practice, excuse, insist_on, paced, pause, play, resume }
import ./messages { Echo, Have, Join, Micros, Playing, Run }
import ./passage { Position }
import ./studio { Studio, ann, bo, cleo, studio_with, vic }

// Only an entry at the top of an eight is believed, so those are drawn as well.
type Eights = Int where 0 <= it <= (1 << 47) / 32_000
type Entry = anywhere(Position) | after_eights(Eights)

type Order = play | pause | resume | excuse | insist

type Trick =
  | echo(age: u32, received: Micros, held_for: u16)
  | wild_echo(Echo)
  | confirm(List<Run>)
  | come_back(Entry, List<Run>)
  | join(Join)
  | command(Order, number: Int)

type Tricks = List<Trick> where it.size <= 12

fn Order.action(self) -> Text {
  match self {
    :play => play("waltz", 1, 1)
    :pause => pause
    :resume => resume
    :excuse => excuse("bo")
    :insist => insist_on("cleo")
  }
}

fn Trick.apply(self, edit studio: Studio, member: Size) {
  now = studio.now
  match self {
    :echo(age, received, held_for) => {
      stamp = max(now.micros() - age, 0)
      echo = Echo { stamp, received, replied: min(received + held_for, 1 << 53) }
      studio.server.receive(member, :echo(echo), now)
    }
    :wild_echo(echo) => studio.server.receive(member, :echo(echo), now)
    :confirm(runs) => {
      track = studio.player(cleo).cue?.track.id else panic("she has had a cue")
      studio.server.receive(member, :have(Have { track, runs }), now)
    }
    :come_back(entry, runs) => {
      enter: Position = match entry {
        :anywhere(position) => position
        :after_eights(eights) => eights * 32_000
      }

      playing = Playing { number: 1, enter, runs }
      join = Join { instance: studio.player(member).instance, playing, speeds: true }
      studio.server.connect(member, join, now)
    }
    :join(join) => studio.server.connect(member, join, now)
    :command(order, number) => studio.command(order.action(), from: member, number: number)
  }
}

fn expect_no_harm(tricks: [Trick], sender: Size, loops: Bool, practice: Practice?) {
  var calm = studio_with([cleo, ann, bo, vic])
  calm.command(paced(practice, play("tango", 1, 2, loops)))
  calm.run_until(10s, it => it.player(bo).heard.size == 200)
  var troubled = copy calm
  for trick in tricks {
    trick.apply(edit troubled, sender)
    troubled.run(500ms)
  }

  troubled.run(7s)
  calm.run(troubled.now - calm.now)
  for member in [cleo, bo] {
    expect troubled.player(member).heard == calm.player(member).heard
    expect troubled.player(member).heard.size >= 800 * 100 / max(practice?.speeds.0 else 100, 100)
  }
}

test "nothing that one dancer or a viewer sends costs the others a frame" (
  tricks: Tricks,
  is_viewer: Bool,
  loops: Bool,
  practice: Practice?,
) {
  set_time_limit(120s)
  expect_no_harm(tricks, if is_viewer { vic } else { ann }, loops, practice)
}

test "a clock or an entry that's decades ahead costs the others nothing" {
  trick = each(
    Trick.echo(0, 1_152_925_110_549_847, 0),
    :echo(0, 1 << 53, 0),
    :come_back(:after_eights((1 << 47) / 32_000), []),
  )
  practice = each(none, some(Practice { speeds: (50, 120), by: 1 }))
  expect_no_harm([trick], each(ann, vic), each(true, false), practice)
}
