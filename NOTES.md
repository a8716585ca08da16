# Notes

## Open question
- Should replacing a file read the new version back? Files are never read back, so a new version that lands on a bad free block is damaged, and the old one is gone. Rule 17 is taken not to cover a version that I replaced myself. Reading it back would double a replacement's traffic.

## Rules that must always hold
1. Replaying the logs gives exactly the blocks that no file or bookkeeping uses.
2. A region is never loaded for a request that its current summary rules out.
3. A log is condensed only when the result takes fewer blocks.
4. I read back what I wrote, or I'm told that it's damaged. A power cut loses nothing that I committed, and never leaves half a file. Damage after a power cut doesn't bring back an older state unnoticed.
5. Scattered deletions cost a few appends, and startup replays no more than the shared log's limit.
6. Only the regions that I'm allocating from have their free ranges in memory. Deleting a file doesn't load its regions.
7. However full the device is, I can delete files and use their space again.
8. One bad copy of the root, whether it has wrong bytes or can't be read, never keeps me from my files while the other is intact and the device takes writes.
9. What I committed, and what a mount showed me, isn't undone or damaged when an unreadable copy becomes readable again, or when the power is cut during that mount.
10. A failed read never makes a mount say that the device has no file system.
11. With two copies, a bad block of a log never keeps me from my files or changes an answer, other than a scrub's, while its other copy is intact.
12. The two copies of a log's block are at least 16 blocks apart, however full the device is.
13. A scrub never harms what was intact, even if the power is cut during it. When it reports nothing, every copy and every file was intact.
14. Every rule here holds with one copy or two, and both copies count as bookkeeping.
15. Once erasing has succeeded, each block that held the file's bytes has only zeros until it's used again, and the file doesn't come back.
16. Erasing a file changes no other file.
17. A free block that's bad never costs me files that I committed earlier.
18. While the other is intact, a copy of the root that reads wrong once never costs me what I committed.
19. On a newly formatted device, files that carry their own checksums are as well protected as any others.
20. An erase whose only trouble is blocks that refuse its zeros leaves zeros in all the file's other blocks.

## Other rules that a user would notice
- Files have flat names, and are written and read whole.
- A summary rules out every request longer than the run that it can vouch for. So a file may be split although some unloaded region could have held it whole.
- A file isn't refused for want of one long run. If no summary promises it whole, it's split, and each piece is a request of its own, for which a region may be loaded.
- A condensed log is compared with the log as it stands on the device, before its waiting changes are appended.
- Condensing a region's log isn't a load, so it isn't held to the summary or counted against `max_loaded`.
- The catalog may stay in memory, with no cap. Rule 6 is only about free space.
- The calling program is trusted with names, so the catalog's hashes have no secret.
- Changes are also committed by themselves, once they fill an eighth of the shared log's limit, and when a write is short of room. So several changes aren't atomic together, but they become durable in order.
- Dropping a file system doesn't commit it.
- An empty file takes one block. A name is any text, of any length that fits on the device.
- Replacing a file needs room for both versions.
- Files can't take the reserve. With the default options and blocks of 4 KiB it's about 0.8% of a large device, plus as much as the catalog takes. With two copies it's twice that, and 31 blocks more. It's a larger share with smaller blocks or regions, and a device that can't hold it isn't formatted.
- No run is known to use up the reserve. If one did, the call would fail with `:full` as one that failed partway, and the device would keep its last commit.
- If a change or a commit fails partway, every call that needs the device fails with `:stopped` until the next mount. That change may or may not be there afterward.
- A mount writes only if a commit was cut off between the root's two copies, or if one copy is bad. It then writes the copy that it opens over the other. Unless that one had wrong bytes, this comes before it reads the shared log, so a mount that goes on to fail may have written.
- A commit fails if either copy of a log's new block can't be written. The owner would rather be told than have one copy without knowing it. But if both are written, it reads the second back only when the first is bad.
- A damaged file can still be deleted or erased.
- An erase that fails before it has found the file, as when its shelf's log can't be read, changes nothing and doesn't stop the file system.
- A mount doesn't finish an erase that was cut off.
- If a write of zeros fails, an erase tries each of its blocks alone. It fails even if they all take their zeros then.
- An erase zeros whole blocks, even an empty file's, and doesn't read them back.
- A device keeps the format that it was given, so the version that formatted it can still mount it after this one has changed it. No option formats a device for an earlier version.
- Only a scrub reads a copy of a log's block that it doesn't need, or repairs one.
- `shared_log_blocks` and a region's `log_blocks` count each block of a log once, however many copies it has.
- To a scrub, a copy of the root is intact only if it holds the last commit. An older one is a bad copy.
- A scrub that finds no intact root still ends with a sync, and stops the file system only if that fails.
- Each block of a log says where the one before it is. So a scrub checks and repairs a lost log only from its newest block back to the one that's lost.
- A scrub names just the files that `read` would fail on. It doesn't mind wrong bytes in the padding after a file's end, and doesn't check a file that was deleted or replaced since the last commit.
- On the simulated device, a write cures an unreadable block for good, even if a power cut then loses that write.
- If the copy that can't be read, or that reads wrong, is the only one with a commit that was cut off, the mount drops that commit for good. But while a copy that read wrong refuses to be written over, a later mount may still find that commit, whole, and an audit may fail with `:damaged` on seeing it.
- A power cut while formatting can leave a device that mounts as `:damaged`, and has to be formatted again.
- Checksums catch accidents, not forgery. A forged device can give wrong answers, can make an erase zero blocks that aren't the file's, and can make a call ask for as much memory as the device has room.
- A mount says `:not_formatted` only if it can read both of the first two blocks, and neither starts with at least six of the format's eight marker bytes. Damage that wipes out both markers can't be told from that.
- A shelf's log is checked when it's first searched, and its entries are then kept in memory. Later damage to that log may go unnoticed, with the answers still right, until it's condensed, listed, audited, scrubbed or searched after another mount.
- A commit may load a region, to find blocks for the logs themselves.
- A file system is for one caller at a time. It's the caller's duty to mount a device only once at a time, and nothing checks that.
