# The protocol

A device talks to the server in UDP datagrams of at most 1,200 bytes. Any of them may be lost, repeated or reordered. The server ignores whatever it can't verify or understand.

## Datagrams
| Bytes | Field |
|-|-|
| 1 | The kind, from the table below |
| 8 | The session, which is an opaque number |
| 1 | The size of the member's name |
| 1 to 32 | The member's name |
| any | The body |
| 16 | The first half of the HMAC-SHA-256 of all the bytes before it, under the member's key |

| Kind | Name | Sent by | Body |
|-|-|-|-|
| 1 | hello | a device | Eight zero bytes |
| 2 | welcome | the server | A ticket of eight bytes |
| 3 | request | a device | A JSON object |
| 4 | notice | the server | A JSON object |
| 5 | piece | the server | The track's id in 16 characters, the piece's number in 4 bytes, the CRC-32 of its samples in 4, and the samples |

Numbers in bytes are big-endian.

## Joining
Send a hello, with eight fresh random bytes in place of a session, and repeat it until a welcome comes back with the same eight. The welcome's ticket is good only at the address that it was sent to, and for five to ten seconds.

Then send a join, with the first welcome's ticket as its session. Repeat it until a cue comes, and send no other request before that, since only a join opens a session.

    {"type":"join","instance":"9f86d081884c7d659a2feaa0c55ad015"}

Add `"speeds":true` if you can play at other speeds (see Speeds).

A join ends the member's earlier session, if there was one, unless you've been replaced (see below). Ignore datagrams of any other session. If no cue comes for three seconds, start again with a hello, since the server may have restarted or your address may have changed.

## Coming back
The `instance` lets the server recognize you in a new session. Make it from 16 random bytes when you start, and never save it. If you ever drop a piece, or your clock stops or jumps, make another and start again with a hello.

Once you say hello again, ignore the old session, but play on from its last cue until the new session's first, whatever that one's `stamp`. Repeat the hello, and then the join, at least four times a second. If that last cue has an `enter`, and you haven't lacked a frame since you were given it, say so in the join. Add the runs of pieces that you have of the track, since the outage may have taken your last confirmations. If they don't all fit, give those that hold the passage, in the order that they play.

    {"type":"join","instance":"9f86d081884c7d659a2feaa0c55ad015",
     "playing":{"number":3,"enter":0,"runs":[[0,5513]]}}

Lost confirmations can make the server think that you're running out. So if a cue's `play` changes only by losing its `enter`, though you haven't lacked a frame and you have all that plays in the next four seconds, neither follow nor answer it. Say hello again, and join as above. Do that only if you have an `instance`, and never for a session's first cue. A device that follows such a cue sits out until a later phrase.

If your connection is back within 30 seconds of your last echo, and no other device of yours has joined meanwhile, the server still has your pieces, your clock and your last command. You keep the `enter` that you gave, unless you're about to run out or the music has been stopped. If you gave none, or something else is playing now, you come in at a later phrase.

A join with another `instance`, or with none, is from a new device. The server starts from nothing with it, and ignores its `playing`.

## Being replaced
A person has one device at a time, and a freshly started one replaces the one before it. The old one gets no more cues, so after three seconds it says hello and joins again. If it has an `instance`, and the server still remembers another device as her current one, that join opens no session. Each is answered with one cue, whose session is the join's ticket:

    {"type":"cue","stamp":9400000,"replaced":true,
     "track":{"id":"5be1c0de5be1c0de","name":"waltz","rate":44100,"channels":2,"frames":7938000}}

It has no `play`, so be silent. While it's your latest cue, show her that another of her devices has taken over, and that she can restart this one to come back to it. You needn't answer it, and any echo, confirmation or command is ignored. Give up any unanswered command, or it would be followed whenever you next get in.

Go on saying hello after every three seconds without a cue. Once her current device's session has ended for want of echoes, your join gets in as a new device's, and its cues have no `replaced`. Until then keep your `instance`, even if you drop a piece or your clock stops or jumps, since a new one would take over.

## Cues and clocks
Ten times a second, the server sends a cue, which says all that the device should be doing. Ignore one whose `stamp` is no later than the last one's.

    {"type":"cue","stamp":5200000,"offset":81000400,
     "track":{"id":"5be1c0de5be1c0de","name":"waltz","rate":44100,"channels":2,"frames":7938000}}

Answer each cue at once, with its stamp and the times at which you received it and replied. Times are in microseconds, from 0 to 2^53, on any steady clock of yours.

    {"type":"echo","stamp":5200000,"received":86210400,"replied":86210450}

An echo that arrives more than three seconds after its cue was sent is ignored. After three that count, cues have an `offset`, which is the server's estimate of your clock minus its own. A session ends after 30 seconds with no echo, or after 35 if it has an `instance`, which leaves time to come back.

## Tracks
A cue's `track` is the one being rehearsed. Its samples are signed, have 16 bits and are little-endian, and a *frame* is one sample from each channel. Its `id` changes whenever its sound does.

Piece `n` has the 256 frames from `256 * n` on, or fewer at the track's end. Check its CRC-32, keep it for the rest of the session and for as long as you use the same `instance`, and confirm it within 50 ms, even if you had it already. Each run goes from one piece up to but not including another.

    {"type":"have","track":"5be1c0de5be1c0de","runs":[[0,120],[125,131]]}

Confirmations add up, and a piece is sent again until it's confirmed. Give the whole run that a new piece is in, which makes up for a confirmation that was lost. The server may start from nothing at a new session, and does at each change of track, so then confirm all that you have of that track.

## Playing
While a passage is being counted in or played, each cue has a `play`. When a cue has none, be silent.

    "play":{"number":3,"from":705600,"to":1411200,"loops":true,"zero":6400000,"enter":0}

The passage is the frames from `from` up to but not including `to`. A *position* counts frames from its top, and keeps rising as a loop goes around. With no `speed` or `build` (see below), at the time `t` on your clock:

    position = floor((t - offset - zero) * rate / 1000000)
    frame    = from + position mod (to - from)

Play that frame if the position is at least `enter`, and is less than `stop` if there is one. If there's no `enter`, be silent: the server takes it away when you're about to run out of music, and gives you a later one when you've caught up. That cue may come too late, so if you ever lack the frame to play, stay silent until `enter` or `number` changes. Work from this formula all the time, and don't add up laps. `offset` moves a little as your clock drifts, so follow it smoothly. `from`, `to`, `loops`, `speed`, `build` and `zero` never change for one `number`, and are the same for everyone.

## Speeds
A `play` has a `speed`, which is its first lap's as a percentage, unless that's 100. It has a `build` if later laps are faster: at the top of each new lap the speed rises by `by` points, but never past the build's `to`.

    "play":{"number":4,"from":0,"to":176400,"loops":true,"speed":50,"build":{"by":30,"to":100},"zero":6400000,"enter":0}

The pieces are the same at any speed, so stretch the sound yourself. Positions, `enter` and `stop` still count the track's frames, and only the formula for the position changes:

    elapsed = t - offset - zero
    top     = 0
    s       = speed, or 100 if there's none
    while there's a build, and s < build.to:
        lap = floor((to - from) * 100000000 / (rate * s))
        if elapsed < lap: leave the loop
        elapsed = elapsed - lap
        top     = top + (to - from)
        s       = min(s + build.by, build.to)
    position = top + floor(elapsed * rate * s / 100000000)

Work in whole numbers. The last product can pass 2^53 in minutes, and 2^63 in days. Only the laps of a build are added up, and there are at most 70, so every lap begins within 71 microseconds of its exact time. At 44,100 frames a second, the laps above begin at 0, 8, 13 and 17 seconds, and at 10.5 seconds the position is 264,600.

One cue tells you the whole build, so go on following it through an outage. Seconds in this protocol are always seconds on the clock, so "the next four seconds" are two of the track's at 50, and 4.8 at 120.

If you can follow both fields, say so in every join, including when you come back:

    {"type":"join","instance":"9f86d081884c7d659a2feaa0c55ad015","speeds":true}

Any other device is sent the same pieces and cues, but is never given an `enter` in a `play` that has either field. It counts as out of such a call, and holds up its start if she's required.

## Commands
Only a choreographer may give these. Give each a higher number than the session's last, and repeat it until a cue has an `answer` with that number. The answer has a `refusal` if it wasn't followed. With an `instance`, keep counting from one session to the next, and go on repeating an unanswered command under its own number, so that it's followed just once. After an outage of over 30 seconds, the server may have forgotten it, and follow it again.

    {"type":"command","number":1,"action":{"do":"play","track":"waltz","from":{"eight":5},"to":{"eight":8,"count":4},"loops":true}}
    "answer":{"number":1,"refusal":"no_such_counts"}

| `do` | What it does |
|-|-|
| `play` | Plays from the start of one count to the end of another, as soon as everyone required is ready. Eights and counts are numbered from 1, and with no `count` the whole eight is included. Whatever is playing stops first |
| `pause` | Stops everyone together, or holds a call that hasn't started |
| `resume` | Starts again from the top of the phrase that was cut off, as soon as everyone required is ready |
| `excuse`, `require` | Says whether starts wait for the person with this `name`. At first they wait for the dancers, and they never wait for a viewer |

A `play` may have a `speed` from 50 to 120, which is 100 if it has none. One that loops may have a `build`, whose `by` is from 1 to 50, and whose `to` is above the speed and at most 120. These are whole numbers, written with no point. Any other value, even `null`, or a `build` on anything else, is `invalid`.

    {"do":"play","track":"waltz","from":{"eight":1},"to":{"eight":1},"loops":true,"speed":50,"build":{"by":30,"to":100}}

A `resume` starts at the speed that the cut-off phrase had, and builds on from there, as does music that starts again by itself. With a `speed`, it plays at that, and stops building.

    {"do":"resume","speed":60}

A `play` or a `resume` may have `"hurry":true`. `false` is the same as leaving it out, and any other value, even `null`, is `invalid`. A hurried call gives nobody a head start, and doesn't wait for someone who is `too_slow`. Everyone required is told to enter at its first frame, so it does still wait for one who `lacks_opening`. The hurry is for that one start, and a pause or another call ends it. Cues don't mention it.

    {"do":"resume","hurry":true}

The refusals are `not_allowed`, `invalid`, `no_such_track`, `no_such_counts`, `nothing_paused`, `no_such_person` and `is_viewer`.

## The board
Twice a second, a choreographer is sent a row for each person, four to a page. The `activity` is `idle`, `waiting`, `playing` or `paused`.

    {"type":"board","stamp":5200000,"activity":"waiting","page":1,"pages":1,"rows":[
      {"name":"bo","required":true,"status":"too_slow","holding_up":true,"percent":24,"wait_ms":17200,"round_trip_ms":140,"clock_error_ms":21}]}

`holding_up` marks those whom the start is waiting for, which in a hurried call leaves out those who are `too_slow`. `percent` is how much of the passage they've confirmed. Their clock is off by at most `clock_error_ms`.

| `status` | What it means |
|-|-|
| `absent`, `silent`, `setting_clock` | They have no session, haven't echoed for two seconds, or have only just joined |
| `connected` | Nothing has been called |
| `full_speed_only` | The call has a `speed` or a `build`, and their device can't follow it |
| `lacks_opening`, `too_slow` | They haven't confirmed the opening, or they have but would run out later. If anything is getting through, `wait_ms` is about the head start that they'd need to hear it all, hurried or not |
| `ready` | They could start now |
| `playing` | They're in |
| `rejoining` | They're expected to enter in `wait_ms`, in this `eight`, however far off that is. While the uplink has no room for them, it's the last phrase, unless the passage loops |
| `sitting_out` | There's no phrase left that they could keep up from, or the passage loops and the uplink has no room for them yet. The row has no `eight` and no `wait_ms` |
