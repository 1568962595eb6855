# Notes

## Open questions
- SPEC.md says that the server "pauses everyone together according to who has received enough", and also that "struggling devices rejoin at a later phrase". Should one required dancer who runs out of music pause the rest? Here it doesn't: that dancer sits out and rejoins. Everyone is paused only when no required dancer is left in.
- SPEC.md gives no length for the opening stretch, or for a phrase. Here the first is four seconds, and the second is one count of eight.

## Rules that must always hold
1. A start is announced only when every required dancer has confirmed the opening stretch.
2. A loop uses exactly the same samples every time around, and never drifts.
3. A viewer's poor connection never delays the dancers.
4. Everyone who hears the music hears the same count at the same moment. Someone who drops out comes back at the top of a phrase, in step.
5. The counts that I call are the counts that play, whatever the tempo does.
6. Only the choreographer starts or stops the music, and only the people she invited receive it.
7. Nothing that arrives over the network stops the rehearsal.
