# Rehearsal Tracks in Step

This is a server for a choreographer who rehearses with dancers in different homes. It sends the music to each person's device ahead of time, and then starts, loops or pauses them all together. She calls passages by counts of eight, at any speed from half to a fifth faster, and a *board* shows her who is holding things up.

A call waits until everyone who is *required* has enough of the music. At first that's the dancers, and she can excuse one or require herself. She and the dancers are the *company*. A *viewer* only listens, and is never waited for.

A device that falls behind sits out, and rejoins at a later *phrase*, which begins at the top of the passage or on a count of one. A device that has the music plays straight through an outage of under 30 seconds.

This is the server alone. PROTOCOL.md says how a device talks to it over UDP, and test/device.py is a sample device that makes no sound.

## Running a rehearsal
You need Stet and Python 3. Run each of these from the top of the project. To build the server, and watch four devices go through a short rehearsal:

```sh
stet build
PROGRAM=tmp/main python3 test/rehearsal.py
```

For a rehearsal of your own, make a folder that has the music, a list of people and a list of tracks. The music has to be 16-bit WAV, in mono or stereo, and here a minute of silence stands in for it.

```sh
mkdir -p tmp/show
python3 - <<'END'
import wave
with wave.open("tmp/show/waltz.wav", "wb") as file:
    file.setparams((2, 2, 44100, 0, "NONE", ""))
    file.writeframes(bytes(60 * 44100 * 4))
END

cat > tmp/show/people.json <<'END'
{"people": [
  {"name": "cleo", "role": "choreographer", "key": "replace with Cleo's key"},
  {"name": "ann", "role": "dancer", "key": "replace with Ann's key"},
  {"name": "vic", "role": "viewer", "key": "replace with Vic's key"}
]}
END

cat > tmp/show/tracks.json <<'END'
{"tracks": [
  {"name": "waltz", "file": "waltz.wav", "first_count": 4410, "bpm": 120,
   "changes": [{"eight": 5, "bpm": 96.5}, {"eight": 9, "count": 5, "bpm": 132}]}
]}
END
```

`first_count` is where the first count falls, in *frames*, of which this track has 44,100 a second. `bpm` is counts a minute, and `changes` lists any new tempos. Now start the server, which runs until you press Ctrl-C:

```sh
tmp/main --listen 127.0.0.1:9000 --folder tmp/show --uplink 20
```

In another terminal, connect Cleo and Ann, and have Cleo call the first two eights. This prints Ann's row of the board once she's playing:

```sh
PYTHONPATH=test python3 - <<'END'
from device import Device
from harness import run_until

cleo = Device("cleo", "replace with Cleo's key", ("127.0.0.1", 9000))
ann = Device("ann", "replace with Ann's key", ("127.0.0.1", 9000))
cleo.command({"do": "play", "track": "waltz", "from": {"eight": 1}, "to": {"eight": 2}})
run_until([cleo, ann], lambda: cleo.rows.get("ann", {}).get("status") == "playing")
print(cleo.rows["ann"])
END
```

Her other commands are `{"do":"pause"}`, `{"do":"resume"}`, `{"do":"excuse","name":"ann"}` and `{"do":"require","name":"ann"}`. A `play` with `"loops":true` repeats until she pauses it or calls something else.

To let in people from elsewhere, listen on `0.0.0.0:9000`. First give each person a random key of at least 16 bytes, and pass it to them privately. Datagrams are signed but not encrypted. All of the tracks are kept in memory, and nothing is saved.

`--uplink` is how many megabits a second the server may send in all, in mono or stereo. It's a whole number from 1 to 100,000, and is 50 if you don't say. The server fills 82% of that with music, and leaves the rest for headers and other messages. A device needs about 2 to keep up with CD-quality music.

## Practicing slowly
A call can have a `speed`, which is a whole percentage from 50 to 120, and a loop can also `build`. This one plays its laps at 60, 70, 80 and 90, and then stays at 100:

    {"do":"play","track":"waltz","from":{"eight":3},"to":{"eight":4},"loops":true,
     "speed":60,"build":{"by":10,"to":100}}

After a pause, `{"do":"resume"}` builds on from the speed that it had reached, and `{"do":"resume","speed":70}` stays at 70.

Devices stretch the sound themselves, so nothing is sent again. One that hasn't joined with `"speeds":true` is silent in such a call, and the board shows it as `full_speed_only`. If she's required, the call waits until she's excused or changes device.

A slow connection waits less for slow music. In simulation, 32 seconds at CD quality over 1.2 megabits a second starts after about 4 seconds at 50, 19 at 100 and 22 at 120.

## Hurrying a start
To get going without waiting for a slow connection, add `"hurry":true` to a `play` or a `resume`:

    {"do":"play","track":"waltz","from":{"eight":1},"to":{"eight":8},"hurry":true}

Nobody gets a head start. Every required dancer enters at the first frame, and one who then runs out sits out, and rejoins at a later phrase if she can. To hurry a call that's already waiting, make it again with `hurry`, since a `resume` is refused unless something is paused.

It still waits until each required dancer has the first four seconds, and for one who is absent, silent, setting her clock or unable to play at its speed. The board marks just those as holding up. In simulation, 32 seconds of new music at CD quality over 1 megabit a second starts after about 27 seconds, or 8 if it's hurried. Once she has the opening, a hurried call starts within 2.

A hurry is for that one start, and a pause or another call ends it. So a plain `resume` waits as usual, and so does music that starts again by itself.

## Changing devices
A device makes up an `instance` each time it starts, by which the server recognizes it. If a person has several devices running, the one that she started last stays. The others are told that they were replaced, and fall silent. To go back to one, she restarts it. If her current device doesn't answer for 35 seconds (30 if it has no `instance`), it's forgotten, and a replaced one that's still trying gets in.

## Limits
**Slow and unsteady connections**
- A fast connection that loses 20% of its datagrams each way counts as slow, and can hold up a call for minutes. Hurry the call, or excuse that dancer.
- A head start allows for a connection's speed, and adds nothing for its losses. In simulation, a dancer whose connection is slower than the music, and loses 15% each way, misses part of about one passage in seven. She rejoins at a phrase.
- A connection's delay may wander by up to 300 ms. With much more, a fast one is treated as slow. In simulation, 20 megabits that wanders by 300 ms starts a call in about 4 seconds, and took over 8 once in 800 calls that came just as she joined. A slow one that wanders is allowed a longer queue, so its round trip can reach 1.3 seconds, where a steady megabit's stays near 0.2.
- A start doesn't wait for an accurate clock, so 400 ms of extra delay one way puts a dancer 200 ms out of step. The board's `clock_error_ms` shows how far out she could be, and the only cure is a better connection.
- A dancer who is cut off for three seconds just as one eight is called can miss all of it, and it doesn't start again for her. Call it again, or call it as a loop.

**People who aren't waited for**
- The choreographer and excused dancers can miss the top of music that's new to them. In simulation, with six dancers and four minutes at CD quality, she comes in at eight 2 with the default `--uplink`, eight 3 at 20 and eight 7 at 13. With less than that there isn't room for all seven, and she misses half or more.
- A choreographer with a round trip of 700 ms misses the first phrase even if she has the music, since the count-in is timed for the dancers. She hears it if she requires herself.
- A viewer may hear nothing until the company has the whole track. With that company and `--uplink 20`, that takes two and a half minutes. Raise `--uplink`, or call the track and pause it well before it's needed.

**Devices and restarts**
- A device that changes address, while its old one still receives, is shown as `silent` and holds up a start for 35 seconds. Restart it, or excuse her.
- Nothing is saved, so after the server restarts, the excused are required again and a replaced device can take over. So can one that's older than her last eight replaced devices. Excuse them again, and close any device that isn't in use.
- A device with no `instance` can't be recognized, so it takes over whenever it joins. If the only required dancer has two of them running, they keep restarting the music for everyone. Close one.
- A lost datagram that's replayed soon enough counts as a slow one. For an echo that's three seconds from its cue, so a dancer can look present for five seconds of an outage instead of two, and a call can start without her. For a new device's join it's ten seconds, and it replaces her old device, which stays out until she restarts it or the new one is forgotten.

**Tracks**
- A track's `file` can't begin with `./`. Write `waltz.wav`, and not `./waltz.wav`.
- A hundred devices on an hour of music at 192 kHz, or two hours at 96, slow the server so much that some can be shown as `silent`. Split the track, or use a lower rate. An hour at 96 kHz is fine.

## What's proved, and what's only tested
A rule that's *proved* has been checked by the compiler for every situation that the server can be in. One that's *only tested* has held in the rehearsals that were tried, most of them simulated. Here "you" are the choreographer.

These are proved:
- No start is announced until every required dancer has confirmed that she has its first four seconds, even if you hurry it.
- A call is for just the counts and the speed that you name, and every device is given the same passage with the same timing.
- A loop has the same samples every time around, and the server's timing of it never drifts.
- A pause tells everyone to stop within 3.4 seconds, and nothing starts again until you say so.
- A viewer's device plays no part in deciding when to start or stop.
- The music only stops early by itself when every required dancer has dropped out. Someone who is out is only told to come in at the top of a phrase whose first four seconds she has confirmed.
- Only a choreographer's commands are followed, and music is only addressed to people who were invited.

These are only tested:
- A dancer on a slow connection gets a long enough head start to hear the whole passage.
- Devices really are in step, which depends on how well their clocks can be measured.
- Someone who drops out does get back in, and someone who has the music hears no gap in an outage.
- A viewer never slows the music's delivery to the dancers.
- Your commands, music and tempos are read correctly, and the board's figures are right.
- The running server sends what it has decided, on time.

No proof can say that a message arrives, or what a device then plays. The server hasn't been tried over real home connections, or with a device that really stretches sound.

### The tests
`stet prove --thorough` checks the proofs, and `stet test --thorough --scripts` runs the tests.

The tests run simulated devices on slow, lossy, wandering and dead paths, and compare what each would hear. One checks that the dancers get the very same datagrams whatever happens to a viewer, and another has a dancer or a viewer send requests that no real device would.

The scripts in test/ run the built server on one machine, through outages, changes of device, a build and a hurried start, and with 100 devices and an hour-long track. One times what a confirmation can cost it. slow/connections.py, which takes about an hour and is run by hand, plays whole passages through it over slow and wandering paths and narrow uplinks.

### The proofs in detail
This part is for programmers. A *cue* tells a device what to play, ten times a second, and its *entry* is where that device comes in. The device answers with an *echo*, and *confirms* each *piece* of music that it gets. The *forecast* is the server's guess at how long a head start a connection needs, and a *tick* is the hundredth of a second in which it sends a batch of pieces. PROTOCOL.md has the other terms.

The rules hold at every speed and throughout a build, and their seconds are seconds on the clock. They share these gaps:
- Each proof is about one step of the server, from any state that it can be in. Whether a datagram arrives, and what a device then plays, is beyond all of them.
- The forecast isn't proved right, so neither is that anyone can keep up. It's only tested, on paths that lose nothing: steady ones after any run of earlier calls, and ones whose delay wanders.
- The rules marked † are proved of the code that makes the decision. That the running server always asks that code, with the right facts, and acts on its answer is only tested.

**Cues.** At each round of cues, every connected device gets one. All have the same track, passage, speed, build, start and stop, and each has that device's own entry, clock offset and answer. A piece has the samples that its number says. Only a choreographer is sent the board.

**Starts.**
- Only a call that was waiting starts, and only when every required dancer has confirmed its first four seconds. Each of them is told to enter at its first frame.
- Unless it's hurried, it starts no sooner than the forecast says that each of them can keep up.
- A device never makes a call wait if it's answering, has its clock set, can play at that speed and has the whole passage. If every required one is like that, the call is announced at the first cue at which nothing is playing.

**Hurrying.**
- A call is hurried just when its `play` or `resume` says so, and stays hurried while it waits. A paused call never is, and nor is music that starts again by itself.
- It has the same counts, speed and build either way. Whenever a plain call could be announced, a hurried one could too, with no longer a count-in.
- It's announced at the first cue at which nothing is playing and every required device is answering, has its clock set, can play at that speed and has the first four seconds. The count-in is a second and two of the farthest one's round trips.
- Which values are refused is only tested.

**Stops.**
- A pause or a new call stops the music within 3.4 seconds. After a pause, nothing starts without another command.
- With no command, music stops early only when someone is required and every required dancer is out. It then waits to start again from the top of that phrase.
- At a cue, a device loses its entry just when it hasn't confirmed the next half second. It then counts as out once it has answered a cue that says so, or if an unconfirmed piece of that half second isn't on record as sent. †
- A change of track empties the record of what was sent. The rest of that record's keeping is only tested.

**Rejoining.**
- A device is only told to enter at the top of a phrase whose first four seconds it has confirmed.
- A new entry is at the start, at the next phrase that there's time for, or within five seconds. It isn't always the earliest that would do. †
- At a cue, nobody is given a new entry that the forecast says she can't keep up from, except a required dancer at the first frame of a hurried call. †
- It's only tested that someone who runs out gets back in at all, hurried or not, and that a phrase is found for her however far off it is.

**Counts.**
- A call has just the counts that it names. A choreographer's well-formed call is refused only if there's no such track, the track lacks those counts or they're backward.
- Each count is at the frame nearest to where the tempo map puts it. †
- A passage runs from the start of its first count to the end of its last. Its phrases start at its top and at each count of one, and nowhere else.
- Reading the command's JSON is only tested.

**Loops.** Every lap has the same frames. However many laps have gone by, the server's time for any position is right to a microsecond, or in a build to 71 microseconds. Once a start is decided, its boundaries, its speeds and its time never move.

**Speeds.**
- A call has just the speed and build that it names, and the server works out positions by PROTOCOL.md's formula. Four seconds, or half of one, are measured by the clock even if they run into a faster lap.
- Music that's paused, or stops by itself, is held at the speed of the cut-off phrase, with the rest of its build. A `resume` with a speed has that speed, and no build.
- A device that didn't join with `"speeds":true` is never told to enter a call with another speed or a build. It's never ready for such a call, and counts as out of it.
- It's only tested which values are refused, and that head starts and rejoins suit the speed.

**Viewers.** A viewer can't be required. The state of a viewer's device has no effect on when a start is picked, how soon a pause falls or whether the music stops.

**The uplink.**
- The music in one tick is never more than a hundredth of a second's worth of `--uplink`, in mono or stereo.
- Those in the company who aren't required, such as the choreographer, have a *ration* of each tick. It always leaves room to send each required dancer who lacks some of the passage a twentieth more than the music's pace, or all that her connection can take if she lacks some of the next eight seconds. If there isn't that much room, there's no ration. A device isn't counted while nothing can be sent to it. †
- The ration is enough for half as much again as the music's pace for each of the others, or all that one can take if she lacks her next eight seconds. Or else it's all that the required can spare, as NOTES.md measures that. †
- Apart from that ration, the passage goes first to those who are required, and then to the rest of the company. The rest of the track comes next, and viewers last. Until the tick is full, each of these gets all that its connections have room for. No viewer is sent a piece while anyone else could take one. †
- It's only tested that the ration is sent, so that the others soon come in, and that no required dancer runs out or waits for it. The same goes for there being at most 100 ticks a second, a full one carrying four fifths of `--uplink`, and viewers costing the dancers nothing later on or in processor time. How much room a connection is given, which of a passage's pieces go first and whether equals get even shares are also only tested.

**Confirmations.** A confirmation adds exactly the pieces that it lists, for its sender alone, and only if it names the track that's being rehearsed. At a change of track, everyone starts with none.

**Outages.**
- A device with an `instance` is remembered for 35 seconds after its last echo. If it's back in that time, and hasn't been replaced, it keeps its pieces, its clock and its last command.
- Meanwhile, one that's in and has confirmed the whole passage isn't made to sit out. If it's required, the music doesn't stop by itself.
- When it's back, it keeps the entry that it has been playing to, unless it now says that it can't follow the speed. If it missed the start it still counts as in, so the music doesn't start again for it.
- With another `instance`, or none, a device starts with no clock, no pieces and no entry. Joining changes nothing about anyone else, but the music then stops if that leaves every required dancer out.
- The result, that nobody hears a gap, is only tested.

**Replaced devices.**
- A device goes on record as replaced only when another of that person's takes over from it, or is the next that she starts. The record keeps her latest eight.
- A valid join is turned away just when its device is on that record and another is her current one. So a freshly started device never is.
- Such a join changes nothing, and is answered with a cue that has `replaced` and no `play`. Her current device is never sent `replaced`.
- It's only tested that devices then fall silent, or get back in, on time.

**Control.**
- Only a choreographer's request changes what's called or who is required. Who is required changes just as her accepted `excuse` or `require` says.
- A request counts as a member's only if it's signed with their key, and is either in their session or a join with a ticket for a new one. Only a hello that's signed by someone invited is answered.
- A member's cues and pieces are addressed to their own session, and no key goes into them except through the signature.

**Replays.**
- A hello changes nothing. Nor does repeating, in its own session, a join, an echo or a command that was accepted.
- An echo that comes over three seconds after its cue changes neither what's known of a clock nor who is answering.
- It's only tested that a ticket is good only once, at one address and for ten seconds at most.

**Clocks.**
- The server keeps a range for how far each device's clock is from its own, and the error that it gives covers that range. If the truth was in the range, and the clock drifts by no more than 100 parts in a million, it's still there after the next echo.
- An echo that counts rules out every offset by which it, or its cue, would have arrived before it was sent.
- It's only tested that the range gets narrow, and so how closely devices are in step. A start doesn't wait for that.

**Crashes.** No index or arithmetic in this program's own code can fail, except that a counter could overflow after 2^63 steps. A few assumptions, each written as a `panic`, are checked as it runs, and one that failed would end the server. That no request can break one is only tested.

**Everything else** is only tested. That includes the main loop's ticking on time and sending what each tick returns, JSON's field names, resending and reading files. It includes the board too, except that a row is proved to say rightly who is holding up a start, and who is playing.
