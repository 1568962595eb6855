# Reviews

## 2027-01-08, of 54b96b0
I ran the built server against test/device.py's device, over paths with a set speed, delay, jitter and loss. I tried hurried calls at 0.7 to 1.2 megabits (looped, with one dancer, and with a last phrase of one count), a path that slows, a 29-second outage in a build, changes of track and device, two choreographers at once, a restart and replayed joins. I also tried junk and oversized datagrams, about 30 odd commands, names that need escaping, a loop of one frame, 8 and 192 kHz, and cut, linked or mistaken files. Nothing crashed it, and I found no bug in hurrying. I didn't run the hour-long track or 100 devices.

Both bugs need a mono track. Tracks here have 44,100 frames a second and 120 counts a minute, unless it says otherwise.

### Bugs
**1. After a mono track, a plain call starts too soon, and a slow dancer loses a third of it.**
- Input: two tracks of 32 seconds, first `warm` in mono and then `dance` in stereo. Ann's path is a steady 1 megabit a second with no loss and a round trip of 20 ms, and Bo's is fast. Cleo calls eights 1 to 8 of `dance`. Ten seconds later it's still waiting for Ann, who has 18% of it, so Cleo calls all of `warm` and lets it play out. Then she calls eights 1 to 8 of `dance` again. No call is hurried.
- Right: it waits about 17 seconds, and Ann hears all of it. That's what happens if `warm` is in stereo. SPEC.md asks for a start "that the slowest connection can sustain", and her connection never changed.
- Seen: it starts after 1.2 seconds, as if hurried. Ann runs out 17 seconds in, and is silent until 28. That was so in three runs of three. At 1.1 megabits she ran out at 24, and never came back.

**2. A mono track gets only half of `--uplink`, so the company waits minutes instead of seconds.**
- Input: `--uplink 10`, and a choreographer and seven dancers on fast paths. She calls all of a mono track of four minutes, which nobody has yet.
- Right: it starts in a few seconds. README.md says that `--uplink` is the megabits a second of music that it may send, and the seven need 4.9 of the 10. A stereo track at 22,050 frames a second, which has just as many bytes, is sent at 8.3 megabits and starts after 4 seconds.
- Seen: it sends 4.5 megabits a second in all, shows a dancer on a fast path as `too_slow`, and starts after 133 seconds (134 in another run).

### For the owner to decide
Each of these could hurt a user, though most are deliberate. I saw them all.
- **A fast but very lossy connection holds up everyone.** NOTES.md says that the company doesn't wait for a lossy one. On 20 megabits, losing 15% each way, a three-minute passage started in 3 seconds. At 20% it took 6, 32 and 96 seconds in three runs. At 25% it hadn't started after 150, and the board said 13 minutes more. Should such a path count as slow?
- **A restart can silence the device that she's dancing to.** If a replaced device is still running, and reaches the restarted server second, it takes over. Whoever was excused is also required again. Should either be saved? A device that has been replaced nine times over takes over in the same way.
- **A start doesn't wait for an accurate clock.** With 400 ms of extra delay one way, Ann played 200 ms behind Bo, which is nearly half a count, against rule 4. The only sign was a `clock_error_ms` of 212. Should a large error hold up a start, or have its own status?
- **A hurried call still waits for the first four seconds,** which is NOTES.md's open question. For new music that took 8 seconds on 1 megabit, and 11 on 0.7.
- **A dancer whose connection drops just before a call can miss all of it.** Ann was the only one required, and was cut off for just over three seconds. A one-eight call played without her, and didn't start again.
- **Two running devices with no `instance` wreck the rehearsal,** if they're the only required dancer's. The music started ten times in 30 seconds, for everyone.
- **A lost join, replayed four seconds later, silenced Ann's working device** until 38 seconds after the replay, though the device that made the join was gone.
- **A replaced device's old command can be followed much later,** if it doesn't know `replaced`. Cleo's `pause` stopped the music 38 seconds after she gave it.
