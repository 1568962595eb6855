# Notes

## Rules that must always hold
"I" is the choreographer, and all seconds are seconds on the clock. These hold at every speed and throughout a build, within README.md's Limits.

1. A start is announced only when every required dancer has confirmed all that she'll hear in its first four seconds, even if it's hurried.
2. Everyone who hears the music hears the same count at the same moment, so a device that can't change speed never plays out of step. Each lap of a loop has exactly the same samples, and its time is within a tenth of a millisecond of exact, however long it loops.
3. Someone who drops out comes back at the top of a phrase. A dancer whose entry was hidden by an outage of under three seconds comes in at once.
4. A viewer never delays anyone else, and no required dancer runs out because the uplink was spent on someone who isn't required.
5. The counts that I call are the counts that play, whatever the tempo does.
6. A start is hurried only if I hurry it. That never makes it later, and never changes which counts play or at what speed.
7. On a steady path that loses nothing, a required dancer hears all of a call that I didn't hurry, whatever was called before.
8. Only a choreographer starts or stops the music, and only the people I invited receive it.
9. Nothing that arrives over the network stops the rehearsal, and replaying old datagrams never takes over or disturbs anyone's session. A lost one that's replayed within three seconds for an echo, or ten for a new device's join, counts as a slow one.
10. A dancer who has the music never loses it, or stops anyone else's, because her connection dropped for under 30 seconds.
11. Nobody is counted as ready, or told to enter, on the strength of what another device of theirs confirmed.
12. A device that has been replaced never disturbs the one that replaced it, or anyone else's music. No other is silenced as replaced, whatever is replayed, so a freshly started device always gets in.
13. The music that's sent never exceeds `--uplink`, in mono or in stereo.

## Other rules
### Starts
- A start has a count-in of one second and two of the farthest required dancer's round trips, which is seven seconds at most. A head start can lengthen it to five, and a call waits unannounced while anyone needs more.
- A dancer who is absent, or has been silent for two seconds, holds up a start until she's back or excused. A round trip of over three seconds counts as silence.
- A connection is counted on for 80% of its measured speed, and each piece should be confirmed a second before it plays.
- A connection's speed is measured afresh at each change of track, and whenever its device confirms music that it wasn't sent. A plain call waits for that, unless she has the whole passage.
- Someone who becomes required, or comes back, during a hurried count-in also enters at its first frame, if she has the opening, has no later entry and can be told in time.

### Calls and pauses
- A track's last count ends where its audio does, and calling its last eight takes as many counts as there are.
- A speed that's written as `80.0` is `invalid`, and so is a `speed` or a `build` of `null`.
- A pause falls 0.4 seconds and the farthest required dancer's round trip after it's called, and not on a count. So one that's called late in a lap of a build can resume at the next lap's speed.
- If the passage ends before a pause falls, it's still paused, and resumes from the phrase that was playing. A second pause doesn't change what will resume.

### Sitting out and rejoining
- If all of the rest of a passage was sent to a required dancer, and lost in an outage, the music goes on until she's back or forgotten.
- A device that's out is sent the music from the first phrase that it could keep up from, however far off that is, and in whichever lap.
- In hurried music that doesn't loop, a required dancer who is out, with no phrase that she's expected to keep up from, is sent the last phrase first. She comes in there if it arrives in time.
- A device that missed the cue for its entry, in an outage that made it say hello again, comes in at the next phrase that it can. If none is left it stays silent, but as long as it has the music it doesn't count as out.
- Someone who is waiting for room on the uplink can't be measured. Until then the board shows her as `rejoining` at the last phrase, though she may not come in there, or as `sitting_out` if the passage loops.

### Sending the music
- Only the track that was last called is sent, which at first is the first in the list.
- When the uplink is full, room is first set aside for each required dancer who lacks some of the passage: all that her connection can take until she has the next eight seconds, and then a twentieth more than the music's pace. While a call is waiting or paused it's half as much again as that pace, or all that she can take if she's measured as slower. In a build, the pace is the final speed's.
- One device is sent at most 3,200 pieces a second, which is 26 megabits in stereo and 13 in mono.
- A connection that seems to wander may be sent no music for up to a second, so that its own delay can be measured.

### Devices
- Whether a device can change speed is as the join that opened its latest session says, and it's sent the music either way. A join whose `speeds` isn't `true`, `false` or `null` is ignored.
- Devices count as started in the order that their first joins arrive. One that had been forgotten before she started her next counts as replaced too.
- When her current device is forgotten, the first replaced one to try gets in, and the rest stay out. If the one that she started last then comes back, it takes over again.
- A device that doesn't know `replaced` goes on repeating an unanswered command while it's kept out, so that's followed if it later gets in.

### The folder
- There can be 100 people, of whom at least one is a choreographer. Tempos are from 20 to 400, to three decimal places.
- A mistake in the folder, such as a tempo change that's past the end of its track, stops the server from starting, with exit code 2. Changes to the folder need a restart.
