# Rehearsal Tracks in Step

A UDP server that delivers rehearsal music to dancers in different places, and starts, loops or pauses everyone together. PROTOCOL.md says how a device talks to it.
