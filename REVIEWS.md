# Reviews

## 2027-01-08, of 54b96b0
I ran the built server against test/device.py's device, over paths with a set speed, delay, jitter and loss. I tried hurried calls at 0.7 to 1.2 megabits (looped, with one dancer, and with a last phrase of one count), a path that slows, a 29-second outage in a build, changes of track and device, two choreographers at once, a restart and replayed joins. I also tried junk and oversized datagrams, about 30 odd commands, names that need escaping, a loop of one frame, 8 and 192 kHz, and cut, linked or mistaken files. Nothing crashed it, and I found no bug in hurrying. I didn't run the hour-long track or 100 devices.

Both bugs need a mono track. Tracks here have 44,100 frames a second and 120 counts a minute, unless it says otherwise.

### Bugs
**1. After a mono track, a plain call starts too soon, and a slow dancer loses a third of it.**
- Input: two tracks of 32 seconds, first `warm` in mono and then `dance` in stereo. Ann's path is a steady 1 megabit a second with no loss and a round trip of 20 ms, and Bo's is fast. Cleo calls eights 1 to 8 of `dance`. Ten seconds later it's still waiting for Ann, who has 18% of it, so Cleo calls all of `warm` and lets it play out. Then she calls eights 1 to 8 of `dance` again. No call is hurried.
- Right: it waits about 17 seconds, and Ann hears all of it. That's what happens if `warm` is in stereo. SPEC.md asks for a start "that the slowest connection can sustain", and her connection never changed.
- Seen: it starts after 1.2 seconds, as if hurried. Ann runs out 17 seconds in, and is silent until 28. That was so in three runs of three. At 1.1 megabits she ran out at 24, and never came back.

**2. A mono track gets only half of `--uplink`, so the company waits minutes instead of seconds.**
- Input: `--uplink 10`, and a choreographer and seven dancers on fast paths. She calls all of a mono track of four minutes, which nobody has yet.
- Right: it starts in a few seconds. README.md says that `--uplink` is the megabits a second of music that it may send, and the seven need 4.9 of the 10. A stereo track at 22,050 frames a second, which has just as many bytes, is sent at 8.3 megabits and starts after 4 seconds.
- Seen: it sends 4.5 megabits a second in all, shows a dancer on a fast path as `too_slow`, and starts after 133 seconds (134 in another run).

### For the owner to decide
Each of these could hurt a user, though most are deliberate. I saw them all.
- **A fast but very lossy connection holds up everyone.** NOTES.md says that the company doesn't wait for a lossy one. On 20 megabits, losing 15% each way, a three-minute passage started in 3 seconds. At 20% it took 6, 32 and 96 seconds in three runs. At 25% it hadn't started after 150, and the board said 13 minutes more. Should such a path count as slow?
- **A restart can silence the device that she's dancing to.** If a replaced device is still running, and reaches the restarted server second, it takes over. Whoever was excused is also required again. Should either be saved? A device that has been replaced nine times over takes over in the same way.
- **A start doesn't wait for an accurate clock.** With 400 ms of extra delay one way, Ann played 200 ms behind Bo, which is nearly half a count, against rule 4. The only sign was a `clock_error_ms` of 212. Should a large error hold up a start, or have its own status?
- **A hurried call still waits for the first four seconds,** which is NOTES.md's open question. For new music that took 8 seconds on 1 megabit, and 11 on 0.7.
- **A dancer whose connection drops just before a call can miss all of it.** Ann was the only one required, and was cut off for just over three seconds. A one-eight call played without her, and didn't start again.
- **Two running devices with no `instance` wreck the rehearsal,** if they're the only required dancer's. The music started ten times in 30 seconds, for everyone.
- **A lost join, replayed four seconds later, silenced Ann's working device** until 38 seconds after the replay, though the device that made the join was gone.
- **A replaced device's old command can be followed much later,** if it doesn't know `replaced`. Cleo's `pause` stopped the music 38 seconds after she gave it.

## 2027-01-08, again, of 4341b83
I looked where the first review didn't, with the built server and devices that confirm whole runs. I tried changes of track on far paths, paths with a wandering delay, a long one or a small or huge queue, and slow devices in passages of 4 to 30 minutes. I ran 100 devices on tracks of up to three hours and 192 kHz, at `--uplink` 50 to 10,000. These all behaved: a one-way outage of 29 seconds in a build, the server frozen for 28, empty datagrams, clocks that drift 100 parts in a million each way (under 4 ms apart), two tracks with the same sound, and misspelled keys and extra WAV chunks in the folder. Nothing crashed it. Like the first review, I didn't reach NOTES.md's "all of the rest was sent and lost".

Tracks here are in stereo, with 44,100 frames a second and 120 counts a minute, unless it says otherwise. No call is hurried, and no path loses anything.

### Bugs
**1. After a change of track and back, a plain call can start too soon, with no mono track.** It looks like the first review's bug 1, so check a cure for that against this too.
- Input: `warm` is 4 seconds long, and everyone has it. `dance` is 32 seconds. Ann's path is a steady 1 megabit a second with a round trip of 200 ms, and Bo's is 3 megabits. Cleo calls eights 1 to 8 of `dance`. Ten seconds later it's still waiting for Ann, so Cleo calls `warm` and lets it play out. A second later she calls eights 1 to 8 of `dance` again.
- Right: it waits about 18 seconds, and Ann hears all of it. That's what happened in ten runs of ten where Cleo paused instead of calling `warm`. SPEC.md asks for a start "that the slowest connection can sustain", and Ann's never changed.
- Seen: in 8 runs of 20 it started after 2 to 5 seconds. Ann ran out 15 to 22 seconds in, and missed 10 to 13 of the 32. With a round trip of 600 ms it was 6 runs of 8, and with 20 ms none of 13.

**2. A fast path whose delay wanders is sent only 1 megabit a second, so the company waits and she still runs out.**
- Input: Ann's path carries 20 megabits a second, in order, with a round trip of 20 ms. On the way to her there's an extra delay, which rises evenly from 0 to 300 ms every four seconds. Cleo calls all of a three-minute track that nobody has yet.
- Right: it starts in about four seconds, and Ann hears all of it, since her path is 14 times as fast as the music. That's what happens if the extra delay is always at its worst, 300 ms: she's sent 18 megabits a second. README.md's Limits excuse only losses.
- Seen: she's sent 0.9 to 1.2 megabits a second. In three runs the company waited 11, 18 and 60 seconds, and Ann then missed 47, 80 and 46 of the 180. A random extra delay of 0 to 300 ms did the same in three runs of three. One that rises only to 200 ms did no harm.

**3. In a long passage, the board says that a slow device can't come back when it can, and it comes back five minutes late.**
- Input: a viewer's path is a steady 1 megabit a second. Cleo calls all of a 30-minute track, with no loop, and the viewer has none of it.
- Right: the board shows her as `rejoining`, and she comes in after about 14 minutes. In a 20-minute passage she's `rejoining` from the first minute, and comes in after 9, which is the same share. PROTOCOL.md keeps `sitting_out` for when "there's no phrase left that they could keep up from".
- Seen: she's `sitting_out` for over nine minutes, then `rejoining`, and comes in after 19 (one run).

**4. A track's file can't begin with `./`.** With `"file": "./a.wav"`, and a.wav in the folder, the server should start. It exits with code 2, and says "its file has to be inside the folder".

### For the owner to decide
- **The choreographer hears none of the start of a long new passage,** even when every path is fast. Six dancers on 30 megabits were called four minutes of new music. Cleo was silent for its first 56 seconds at the default `--uplink`, and 136 at README.md's 20, though all seven need only 10. NOTES.md does send the whole passage to those who are required first. Should her next few seconds come before their last minutes?
- **A viewer hears nothing until the company has the whole track.** In the same company at `--uplink 20`, a loop of two eights played for 156 seconds before a viewer on 30 megabits came in.
- **A far choreographer misses the first phrase of every call, though she has the music.** With a round trip of 700 ms, and dancers at 20, she heard none of a one-eight call, and was shown as `sitting_out`. At 500 she heard it all. Requiring herself would avoid it, but nothing tells her so.
- **A device whose address changes, while its old one still receives, holds up the company for over half a minute.** Its cues keep coming, so it never says hello again, and its echoes are ignored. Ann was shown as `silent`, and a `resume` waited 33 seconds.
- **A full house on a very long track slows the server, even with nothing left to send.** With 100 devices that all have an hour at 192 kHz, or two at 96, a call took a whole processor. Round trips of 20 ms were shown as up to 1.4 seconds, and once 11 devices as `silent`. An hour at 44.1 or 96 kHz was fine.
