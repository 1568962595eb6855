# Rehearsal Tracks in Step

A UDP server that delivers rehearsal music to dancers in different places, and starts, loops or pauses everyone together. The choreographer calls passages by counts of eight, and sees who is holding things up. A device that falls behind sits out, and rejoins at a later phrase. One that has the music plays straight through an outage of under 30 seconds.

This is the server alone. PROTOCOL.md says how a device talks to it, and test/device.py is a small one that makes no sound.

## Running it
Build it with `stet build`. Then, to watch four devices go through a short rehearsal:

    PROGRAM=tmp/main PORT=9000 python3 test/rehearsal.py

For your own, put the music in a folder, as 16-bit WAV files in mono or stereo, with these two files. Give each person a random key of at least 16 bytes, and pass it to them privately.

show/people.json:

    {"people": [
      {"name": "cleo", "role": "choreographer", "key": "replace with Cleo's key"},
      {"name": "ann", "role": "dancer", "key": "replace with Ann's key"},
      {"name": "vic", "role": "viewer", "key": "replace with Vic's key"}
    ]}

show/tracks.json, where `first_count` is the frame that the first count falls on, and `bpm` is counts a minute:

    {"tracks": [
      {"name": "waltz", "file": "waltz.wav", "first_count": 4410, "bpm": 120,
       "changes": [{"eight": 5, "bpm": 96.5}, {"eight": 9, "count": 5, "bpm": 132}]}
    ]}

Then start it. `--uplink` is how many megabits a second of music it may send in all, which is 50 if you don't say. A device needs about 2 to keep up with CD-quality music.

    tmp/main --listen 0.0.0.0:9000 --folder show --uplink 20

Datagrams are signed but not encrypted. All of the tracks are kept in memory, and nothing is saved.

## What's proved
- **Starts.** A start is decided only when every required dancer's device has confirmed the first four seconds, and it's no sooner than the forecast says that each can keep up. A piece counts as confirmed only if a device listed it. That the forecast is right is only tested.
- **Loops.** Every lap has the same frames, and the time of any position is right to a microsecond, however many laps have gone by. Once a start is decided, its boundaries and its time never move. Playing to them is up to the device.
- **Viewers.** A viewer can't be required, and the state of a viewer's device has no effect on when a start is picked or how soon a pause falls. That viewers take no bandwidth or processor time from the dancers is only tested.
- **Rejoining.** A device is only told to enter at the top of a phrase whose first four seconds it has confirmed. Finding a track's phrases is only tested.
- **Outages.** A device that's in, and has confirmed the whole passage, isn't made to sit out, and keeps the entry that it's known to be playing to when it comes back. Opening a session changes nothing about anyone else. With another `instance`, or none, it starts with no clock, no pieces and no entry. Remembering a device for long enough, recognizing it and reading its entry from its join are only tested, and so is the result that nobody hears a gap.
- **Counts.** Each count is at the frame nearest to where the tempo map puts it, and a passage runs from the start of its first count to the end of its last. Reading a command into those two counts is only tested.
- **Control.** No request changes what plays, or who is required, unless it's a choreographer's. Telling whose it is, by signatures and sessions, is only tested.
- **Crashes.** No index or arithmetic in this program's own code can fail. A few assumptions, each written as a `panic`, are checked as it runs.

## What's only tested
Besides those named above: estimating clocks, pacing and resending, sitting out and holding the music, replayed datagrams, the board, and reading files. The tests run simulated devices on slow, lossy and dead paths, and compare what each would hear. One checks that the dancers get the very same datagrams whatever happens to a viewer. The scripts in test/ run the built server through outages, and with 100 devices and an hour-long track, on one machine. It hasn't been tried over real home connections.
