# Notes

## Open questions
None yet.

## Rules that must always hold
1. **My patch always renders the same bytes,** whatever the timing or the buffer sizes. No connection loses, repeats or reorders a byte.
2. **A slow filter is never mistaken for a deadlock.**
3. **A buffer grows only when it's really blocking the render,** and only that buffer grows.
4. **A starved loop is named, and the render stops.**
5. **The buffers never pass the memory ceiling.** A patch that needs more stops, and says why.
6. **A good render is never overwritten** by one that failed or was interrupted.
7. **No process is left behind,** however the render ends.
