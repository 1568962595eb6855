# Notes

## Open questions
- **What should the board show for a viewer who is waiting for the uplink?** The company takes about three minutes to get a new half-hour track, and until then she's sent nothing, so nobody knows where she could keep up from. The ticket has her `rejoining` from the first minute, so she's shown as rejoining at the last phrase until she has been measured. If the uplink never has room, she doesn't come in there after all. A loop has no last phrase, so there she's `sitting_out` until her turn.

## Rules that must always hold
1. A start is announced only when every required dancer has confirmed all that she'll hear in its first four seconds, even if it's hurried.
2. A loop uses exactly the same samples every time around, and never drifts.
3. A viewer's poor connection never delays the dancers.
4. Everyone who hears the music hears the same count at the same moment. Someone who drops out comes back at the top of a phrase, in step. A dancer whose entry was hidden by an outage of under three seconds comes in at once, in step.
5. The counts that I call are the counts that play, whatever the tempo does.
6. Only the choreographer starts or stops the music, and only the people she invited receive it.
7. Nothing that arrives over the network stops the rehearsal.
8. A dancer who has the music never loses it, or stops anyone else's, because her connection dropped for under 30 seconds.
9. Nobody is counted as ready, or told to enter, on the strength of what another device of theirs confirmed.
10. Replaying old datagrams never takes over or disturbs anyone's session. A lost one that's replayed within three seconds for an echo, or ten for a new device's join, counts as a slow one.
11. A device that has been replaced never disturbs the one that replaced it, or anyone else's music.
12. Only a device that really was replaced is ever silenced for it, whatever is replayed.
13. Nobody is ever locked out: a freshly started device always gets in.
14. At any speed, and through any build, everyone who hears the music hears the same count at the same moment. Each lap has exactly the called frames, and its time is within a tenth of a millisecond of exact, however long it loops.
15. A device that can't change speed never plays out of step with the rest.
16. Hurrying never makes a start later, and never changes which counts play or at what speed.
17. A start that I didn't hurry is never hurried.
18. On a steady path that loses nothing, a required dancer hears all of a call that I didn't hurry, whatever was called before.
19. No required dancer runs out because the uplink was spent on someone who isn't required, and a viewer never delays anyone in the company.
20. The music that's sent never exceeds `--uplink`, in mono or in stereo.

These hold at every speed, and throughout a build. All seconds, here and below, are seconds on the clock.

## Other rules
- A start has a count-in of one second and two of the farthest required dancer's round trips. Unless it's hurried, it's up to five seconds if someone needs a head start, and a call waits unannounced while anyone needs more.
- Someone who becomes required, or comes back, during a hurried count-in also enters at its first frame, if she has the opening, has no later entry and can be told in time.
- In hurried music that doesn't loop, a required dancer who is out, with no phrase that she's expected to keep up from, is sent the last phrase first. She comes in there if it arrives in time.
- A `resume` can't hurry a call that's already waiting: it's refused as `nothing_paused`. Call it again, or pause first.
- The board's `wait_ms` is the head start that someone would need to hear it all, even in a hurried call.
- A connection is counted on for 80% of its measured speed, and each piece should be confirmed a second before it plays. A lossy one gets no longer a head start: the company doesn't wait for it, and if she runs out she rejoins at a phrase.
- A connection's speed is measured afresh at each change of track, and whenever its device confirms music that it wasn't sent. A plain call waits for that, unless she has the whole passage.
- A connection that seems to wander may be sent no music for up to a second, so that its own delay can be measured.
- A dancer who is absent, or has been silent for two seconds, holds up a start until they're back or excused. Being excused lasts until the server restarts.
- The choreographer's own device is sent the music, but isn't waited for unless she requires herself.
- A pause falls 0.4 seconds and the farthest required dancer's round trip after it's called, and not on a count. If the passage ends before that, it's still paused, and resumes from the phrase that was playing. A second pause doesn't change what will resume.
- A round trip of over three seconds counts as an outage. So a pause falls within 3.4 seconds, and a count-in lasts no more than seven.
- A speed is a whole percentage from 50 to 120. One that's written as `80.0` is `invalid`, and so is a `speed` or a `build` of `null`.
- A phrase that's cut off starts again at the speed of the lap that it was in, and builds on from there. So a pause that's called late in one lap, and falls in the next, resumes at the next one's speed.
- A `resume` with a speed ends the build, even if it's the speed that the phrase had. The call keeps that speed through later pauses.
- A device that can't change speed is out of the whole of a build, even its laps at 100. It's still sent the music. Whether it can is as the join that opened its latest session says, and a join whose `speeds` isn't `true`, `false` or `null` is ignored.
- A phrase is one count of eight. One starts at the top of the passage, and at each count of one within it.
- A device sits out when it hasn't confirmed the next half second. One that's silent but has the music plays on. Since confirmations can be lost, it only counts as out once it has answered the cue that says so, or that half second has a piece that it was never sent. So if all of the rest was sent and lost, the music goes on until it's back or forgotten.
- A device that's out is sent the music from the first phrase that it could keep up from, however far off that is, and in whichever lap.
- One dancer who runs out doesn't pause the rest. When every required dancer is out, the music stops, and starts again by itself from the top of that phrase.
- A track's last count ends where its audio does, and calling its last eight takes as many counts as there are.
- When the uplink is full, room is first set aside for each required dancer who lacks some of the passage: all that her connection can take until she has the next eight seconds, and then a twentieth more than the music's pace. While a call is waiting or paused it's half as much again as that pace, or all that she can take if she's measured as slower. In a build, the pace is the final speed's.
- What's left goes to the rest of the company, in even shares: all that each can take until she has her next eight seconds, and then half as much again as the music's pace. Next the required get the rest of the passage, then the others do, and then they all get the rest of the track. Viewers get only what's left after that.
- `--uplink` is filled to 82% with music, in mono or stereo, which leaves room for headers and cues. One device is sent at most 3,200 pieces a second, which is 26 megabits in stereo and 13 in mono.
- Only the track that was last called is sent, which at first is the first in the list.
- A person has one device at a time, and the one that she started last stays. Devices count as started in the order that their first joins arrive.
- A device that had been forgotten before she started her next one counts as replaced too.
- When her current device is forgotten, the first replaced one to try gets in, and the rest stay out. If the one that she started last then comes back, it takes over again.
- A device that doesn't know `replaced` goes on repeating an unanswered command while it's kept out, so that's followed if it later gets in.
- A device that missed the cue for its entry, in an outage that made it say hello again, comes in at the next phrase that it can. If none is left it stays silent, but as long as it has the music it doesn't count as out.
- There can be 100 people, of whom at least one is a choreographer. Tempos are from 20 to 400, to three decimal places.
- A mistake in the folder, such as a tempo change that's past the end of its track, stops the server from starting, with exit code 2. Changes to the folder need a restart.
