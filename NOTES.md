# Notes

## Open questions
- **How late is "as late as its margin allows" when there are several loads?** The very latest plan
  would pause nothing until it had to pause everything, which makes priorities pointless. So each
  load waits as long as it can without costing a load of higher priority any running time.
- **Which loads are "eligible"?** Here, those that are running and have had their minimum on time.
  So a load can be paused while one of lower priority is still held on by its minimum.
- **Whose are the units between two readings on either side of a window's end?** The meter doesn't
  say, so they're split in proportion to time. The biller's own split can differ, unless there's a
  reading at the boundary.

## Rules that must always hold
1. No load is switched before it has had its minimum on or off time, even to save the cap.
2. A load is paused only after every eligible load of lower priority.
3. Each metered unit is counted in exactly one window, even when the counter wraps around.
4. If use goes as projected and pausing can keep a window under the cap, it stays under.
5. No load is paused while it could wait for the next reading, and none is left paused once there's
   room for everything.
6. When the cap can no longer be met, I'm warned.
7. A reading that's refused changes nothing.
