import json
import ./actions { excuse, insist_on, pause, play, resume }
import ./connection { Link, dead, megabits }
import ./envelope { Envelope }
import ./messages { Notice }
import ./samples { cd_rate, track_of }
import ./studio { Studio, ann, bo, cleo, company_for, studio_for, studio_of, studio_with, vic }

// The latest page with this number that a member has been sent.
fn board_of(studio: Studio, member: Size = cleo, number: Int = 1) -> Page? {
  for (_, payload) in reverse studio.player(member).received {
    if payload is :notice(:board(page)) and page.page == number { return page }
  }

  none
}

pub fn row_of(studio: Studio, member: Size) -> Row {
  board_of(studio)?.rows.get(member) else panic("the choreographer has had no board")
}

pub fn holding_up(studio: Studio) -> List<Text> {
  (board_of(studio)?.rows else []).filter(row => row.holding_up).map(row => row.name)
}

test "only the choreographer is sent the board" {
  var studio = studio_with([cleo, ann, vic])
  studio.run(10s)
  expect board_of(studio)?.activity == :idle and row_of(studio, bo).status == :absent
  expect row_of(studio, ann) == Row {
    name: "ann",
    required: true,
    status: :connected,
    round_trip_ms: 40,
    clock_error_ms: 20,
  }

  expect board_of(studio, ann) is none and board_of(studio, vic) is none
}

test "the board follows a dancer who is holding up the start" {
  var studio = studio_with([cleo, ann])
  studio.command(play("waltz", 1, 8))
  studio.run(5s)
  expect board_of(studio)?.activity == :waiting and holding_up(studio) == ["bo"]
  expect row_of(studio, ann).status == :ready and row_of(studio, ann).percent == 100

  studio.join(bo, Link { pieces_per_second: 20 })
  studio.run(3s)
  expect row_of(studio, bo).status == :lacks_opening and holding_up(studio) == ["bo"]
  studio.run(10s)
  expect row_of(studio, bo).status == :too_slow

  // The passage has 1,000 pieces, and a second's worth may have come since the board was made.
  held = studio.player(bo).pieces.size
  expect row_of(studio, bo).percent is some(percent) and (held - 20) / 10 <= percent <= held / 10
  expect row_of(studio, bo).wait_ms is some(ms) and 10_000 < ms < 25_000

  studio.connection(bo).link = dead
  studio.run(4s)
  expect row_of(studio, bo).status == :silent and holding_up(studio) == ["bo"]
}

test "the board says where a struggling device will rejoin" {
  var studio = studio_with([cleo, ann, bo])
  studio.join(vic, Link { pieces_per_second: 20 })
  studio.command(play("waltz", 1, 12))
  studio.run(10s)
  expect board_of(studio)?.activity == :playing and holding_up(studio).is_empty()
  expect row_of(studio, ann).status == :playing and row_of(studio, vic).status == :rejoining
  eight = row_of(studio, vic).eight else panic("the board names an eight")

  studio.run_until(40s, it => not it.player(vic).heard.is_empty())
  expect studio.player(vic).heard[0].1 / 32_000 + 1 == eight
  studio.command(pause)
  studio.run(2s)
  expect board_of(studio)?.activity == :paused
}

test "the board doesn't show someone as playing during a count-in that they aren't ready for" {
  var studio = studio_with([cleo, ann])
  studio.join(bo, Link { pieces_per_second: 20 })  // whose head start makes it a long one
  studio.command(play("waltz", 1, 6))
  studio.run_until(60s, it => it.player(cleo).cue?.play is not none)
  studio.join(vic, Link { pieces_per_second: 100 })
  studio.run(1.5s)
  expect studio.player(vic).last_sent?.play is some(it) and it.enter is none
  expect row_of(studio, vic).status == :rejoining and row_of(studio, vic).eight == 1
}

test "she can start without a dancer, but can't make anyone wait for a viewer" {
  var studio = studio_with([cleo, ann])
  studio.command(play("tango", 1, 1))
  studio.command(insist_on("vic"))
  studio.run(3s)
  expect studio.player(cleo).cue?.answer?.refusal == :is_viewer and holding_up(studio) == ["bo"]

  studio.command(excuse("bo"))
  studio.run(6s)
  expect studio.player(ann).heard.size == 400 and not row_of(studio, bo).required

  studio.command(insist_on("bo"))
  studio.command(play("tango", 1, 1))
  studio.run(3s)
  expect holding_up(studio) == ["bo"]
}

test "a viewer whom the uplink has no room for is down for the last eight, unless it loops" {
  set_time_limit(120s)
  var studio = company_for(track_of("dance", 240, cd_rate), dancers: 6, capacity: 20)
  studio.join(vic, megabits(30))
  loops = each(false, true)
  _ = studio.start(play("dance", 1, 60, loops))
  studio.run(20s)
  row = row_of(studio, vic)
  expect row.percent == 0
  if loops {
    expect row.status == :sitting_out and row.eight is none and row.wait_ms is none
  } else {
    expect row.status == :rejoining and row.eight == 60
  }
}

test "a far choreographer hears the first phrase only if she requires herself" {
  var studio =
    studio_for([("cleo", :choreographer), ("ann", :dancer)], [track_of("waltz", 8, cd_rate)], 50)
  studio.join(cleo, Link { ..megabits(30), delay: 350ms })
  studio.join(ann, megabits(30))
  studio.run_until(30s, it => [cleo, ann].all(member => it.player(member).pieces.size == 1379))
  studio.run(2s)
  is_required = each(true, false)
  if is_required { studio.command(insist_on("cleo")) }
  _ = studio.start(play("waltz", 1, 1))
  studio.play_out()
  expect row_of(studio, cleo).required == is_required and studio.heard_all(ann, 4s)
  expect if is_required { studio.heard_all(cleo, 4s) } else { studio.player(cleo).heard.is_empty() }
}

test "two choreographers number their own commands, and each gets the board" {
  var studio = studio_for(
    [("cleo", :choreographer), ("ann", :dancer), ("dee", :choreographer)],
    [track_of("waltz", 8, cd_rate)],
    50,
  )
  dee = 2
  for member in [cleo, ann, dee] { studio.join(member, megabits(30)) }
  studio.run(5s)
  studio.command(play("waltz", 1, 2, loops: true), number: 1)
  studio.run(3s)
  studio.command(pause, from: dee, number: 1)
  studio.run(2s)
  expect studio.player(dee).cue?.answer is some(it) and it.number == 1 and it.refusal is none
  for member in [cleo, dee] { expect board_of(studio, member)?.activity == :paused }

  studio.command(resume, number: 2)
  studio.run(3s)
  for member in [cleo, ann, dee] { expect studio.player(member).heard.last()?.0 == studio.now }
  expect board_of(studio, ann) is none
}

test "nine people take three pages, in the order that they were invited" {
  var studio = studio_of([track_of("waltz", 8, cd_rate)], 50, dancers: 7)
  studio.join(cleo, megabits(30))
  studio.run(1s)
  expected = ["cleo, ann, bo, vic", "dancer 3, dancer 4, dancer 5, dancer 6", "dancer 7"]
  for at, names in expected {
    page = board_of(studio, number: at + 1) else panic("she was sent each page")
    expect page.pages == 3 and page.rows.map(row => row.name).join(", ") == names
  }

  expect board_of(studio, number: 4) is none
}

test "the largest page fits in a datagram" {
  longest = (1us * Int.max_value()).ms()
  row = Row {
    name: "\"".repeat(32),
    required: false,
    status: :setting_clock,
    percent: 100,
    wait_ms: longest,
    eight: 1_000_000,
    round_trip_ms: longest,
    clock_error_ms: longest,
  }

  // The one status that's longer never comes with a wait or an eight.
  unable = Row { ..row, status: :full_speed_only, wait_ms: none, eight: none }
  rows = List.filled(rows_per_page, each(row, unable))
  page = Page { stamp: Int.max_value(), activity: :playing, page: 100, pages: 100, rows }
  body = json.encode(Notice.board(page)).into_bytes()
  expect Envelope { kind: :notice, session: 0, name: "n".repeat(32), body }.seal(
    "sixteen bytes or more"
  ).size <= 1200
}
