// Starts that don't wait for a slow connection.
import ./actions { adding, excuse, hurried, insist_on, pause, play, resume }
import ./board { holding_up, row_of }
import ./commands { Refusal }
import ./connection { Link, dead }
import ./player { entrances, is_in_step }
import ./samples { cd_eight, cd_tick }
import ./studio { Studio, ann, bo, cd_pieces, cleo, everyone, stocked, studio_with, told, vic }

fn whole_tango() -> Text { play("tango", 1, 8) }

fn with_slow_paths() -> Studio {
  var studio = stocked()
  studio.connection(ann).link = Link { pieces_per_second: 113 }  // 1 megabit a second
  studio.connection(vic).link = Link { pieces_per_second: 34 }
  studio
}

fn expect_waiting_for_ann(studio: Studio) {
  expect studio.player(cleo).cue?.play is none
  expect row_of(studio, ann).status == :too_slow and holding_up(studio) == ["ann"]
}

// The tango was called ten seconds ago, with no hurry.
fn kept_waiting() -> Studio {
  var studio = with_slow_paths()
  studio.command(whole_tango())
  studio.run(10s)
  expect_waiting_for_ann(studio)
  studio
}

// The first music starts within two seconds of this command, with Ann in.
fn expect_prompt_start(edit studio: Studio, action: Str) {
  called = studio.now
  studio.command(action)
  cue = studio.await_start(1)
  expect 1us * cue.zero - called <= 2s
  studio.run_until(2s, it => it.now >= 1us * cue.zero)
  expect told(studio, ann).enter == 0
}

test "a hurried call starts with the slow dancer in, and plays on when she runs out" {
  var studio = kept_waiting()
  expect_prompt_start(edit studio, hurried(whole_tango()))
  for member in [cleo, ann, bo] {
    expect told(studio, member).enter == 0 and told(studio, member).stop == 1_411_200
  }

  expect told(studio, vic).enter != 0
  studio.run(33s)
  for member in [cleo, bo] { expect studio.player(member).heard.size == 3200 }
  player = studio.player(ann)
  expect player.heard[0].1 <= cd_tick and player.heard[800].0 - player.heard[0].0 == 8s
  expect is_in_step(player, studio.player(bo), 8 * cd_eight) and row_of(studio, ann).required
}

// A megabit is 110 to 116 pieces a second, depending on whether headers and cues are counted.
test "a hurried dancer who runs out comes back in step, though the forecast gives up on her" {
  set_time_limit(120s)
  var studio = with_slow_paths()
  studio.connection(ann).link.pieces_per_second = each(110, 113, 116)
  studio.run(each(0s, 6s, 12s))  // Her path rests at a different point in each.
  studio.command(whole_tango())
  studio.run(10s)
  expect_prompt_start(edit studio, hurried(whole_tango()))
  studio.run(33s)
  player = studio.player(ann)
  expect entrances(player)[..] is [_, again]
    and again > 2 * cd_eight
    and again % cd_eight <= cd_tick
  expect player.heard.last() is some((_, last)) and last >= 8 * cd_eight - cd_tick
  expect player.starved == 0 and is_in_step(player, studio.player(bo), 8 * cd_eight)
}

test "a resume can be hurried, and the next one waits again" {
  var studio = kept_waiting()
  studio.command(pause)
  (action, speed) = each((copy resume, 100), (adding(`"speed": 110`, resume), 110))
  expect_prompt_start(edit studio, hurried(action))
  expect (told(studio, ann).speed else 100) == speed
  studio.run(1s)
  studio.command(pause)
  studio.run_until(1s, it => it.player(cleo).cue?.play is none)
  studio.command(resume)
  studio.run(2s)
  expect_waiting_for_ann(studio)
}

test "hurried music that stops by itself waits as long as the dancer needs to start again" {
  var studio = kept_waiting()
  studio.command(excuse("bo"))
  expect_prompt_start(edit studio, hurried(whole_tango()))
  studio.run_until(30s, it => it.player(ann).cue?.play is none)
  (_, reached) = studio.player(ann).heard.last() else panic("she was in")
  top = reached.round_down(cd_eight)
  studio.player(ann).heard.clear()
  expect studio.await_start(2).enter == top
  studio.run(40s)
  expect entrances(studio.player(ann))[..] is [first] and top <= first <= top + cd_tick
  expect studio.player(ann).heard.size == (8 * cd_eight - top) / cd_tick
}

fn held_up_by_an_older_device() -> Studio {
  var studio = kept_waiting()
  studio.join(bo, speeds: none)
  studio.run_until(20s, it => it.player(bo).pieces.size == cd_pieces)
  studio.command(hurried(adding(`"speed": 120`, whole_tango())))
  studio.run(1s)
  expect studio.player(cleo).cue?.play is none and holding_up(studio) == ["bo"]
  expect row_of(studio, bo).status == :full_speed_only and row_of(studio, ann).status == :too_slow
  studio
}

test "a device that can't change speed holds up a hurried call, which is still hurried afterward" {
  var studio = held_up_by_an_older_device()
  expect_prompt_start(edit studio, excuse("bo"))
  studio.run(5s)
  expect told(studio, ann).speed == 120 and studio.player(bo).heard.is_empty()
}

test "a pause or another call ends the hurry of a call that's waiting" {
  var studio = held_up_by_an_older_device()
  call = adding(`"speed": 120`, whole_tango())
  actions: List<Text> = each([pause, excuse("bo"), resume], [call, excuse("bo")])
  for action in actions { studio.command(action) }
  studio.run(2s)
  expect_waiting_for_ann(studio)
}

test "a call whose `hurry` is false goes on waiting, and the slow dancer hears all of it" {
  var studio = kept_waiting()
  first_called = studio.now - 10s
  studio.command(adding(`"hurry": false`, whole_tango()))
  cue = studio.await_start(1)
  expect 26s <= 1us * cue.zero - first_called <= 28s
  studio.run(38s)
  expect studio.player(ann).heard.size == 3200
}

// Eight 1 of the waltz, which everyone has.
fn building_loop() -> Text {
  adding(`"speed": 50, "build": {"by": 30, "to": 100}`, play("waltz", 1, 1, loops: true))
}

test "hurrying music that everyone has changes nothing that's sent" {
  var plain = with_slow_paths()
  var hasty = copy plain
  plain.command(building_loop())
  hasty.command(hurried(building_loop()))
  plain.run(20s)
  hasty.run(20s)
  expect told(hasty, ann).speed == 50 and told(hasty, ann).enter == 0
  for member in everyone {
    expect hasty.player(member).received == plain.player(member).received
  }
}

test "a hurry that isn't allowed is refused, and the loop plays on" {
  var studio = with_slow_paths()
  studio.command(hurried(building_loop()))
  cue = studio.await_start(1)
  var attempts: List<(Size, Text, Refusal)> = [
    (ann, hurried(whole_tango()), :not_allowed),
    (cleo, hurried(resume), :nothing_paused),
  ]
  for value in ["1", `"yes"`, `"true"`, "null"] {
    for action in [whole_tango(), resume] {
      attempts.push((cleo, adding("\"hurry\": {value}", action), :invalid))
    }
  }

  for (sender, action, refusal) in attempts {
    studio.command(action, from: sender)
    studio.run(500ms)
    expect studio.player(sender).cue?.answer?.refusal == refusal and told(studio, ann) == cue
  }
}

test "a hurried call waits for the opening, and no longer" {
  var studio = with_slow_paths()
  called = studio.now
  studio.command(hurried(whole_tango()))
  studio.run(3s)
  expect row_of(studio, ann).status == :lacks_opening and holding_up(studio) == ["ann"]
  studio.run_until(5s, it => it.player(ann).has(cd_eight / 256))
  expect studio.player(ann).last_sent?.play is none
  studio.run(300ms)
  expect told(studio, ann).enter == 0

  // The opening alone takes over six seconds to send, and then there's the count-in.
  expect 7.5s <= 1us * told(studio, ann).zero - called < 8.5s
}

test "a dancer who is absent, silent or setting her clock holds up a hurried call" {
  var studio = studio_with([cleo, ann])
  studio.command(hurried(play("waltz", 1, 2)))
  studio.run(3s)
  expect row_of(studio, bo).status == :absent and holding_up(studio) == ["bo"]
  studio.join(bo, dead)
  studio.run(1s)
  expect row_of(studio, bo).status == :setting_clock and holding_up(studio) == ["bo"]
  studio.run(2s)
  expect row_of(studio, bo).status == :silent and holding_up(studio) == ["bo"]
  expect studio.player(ann).heard.is_empty()
}

test "a hurried count-in leaves out even a short head start" {
  var plain = kept_waiting()
  plain.command(pause)
  plain.run_until(20s, it => it.now.ms() % 500 == 0 and row_of(it, ann).status is :ready)
  var hasty = copy plain
  called = plain.now
  plain.command(whole_tango())
  expect 1us * plain.await_start(1).zero - called > 3s
  expect_prompt_start(edit hasty, hurried(whole_tango()))
}

test "a slow dancer is hurried in only if she's required while there's time to tell her" {
  var studio = kept_waiting()
  studio.command(excuse("ann"))
  studio.command(hurried(whole_tango()))
  _ = studio.await_start(1)
  (delay, is_in_time) = each((200ms, true), (700ms, false))
  studio.run(delay)
  expect told(studio, ann).enter is none
  studio.command(insist_on("ann"))
  studio.run(33s)
  expect entrances(studio.player(ann)).first() is some(first) and (first <= cd_tick) == is_in_time
}
