# Notes

## Rules that must always hold
Each holds with one copy of the logs or two, and both copies count as bookkeeping.

1. Replaying the logs gives exactly the blocks that no file or bookkeeping uses.
2. A region is never loaded for a request that its current summary rules out. Only the regions that I'm allocating from have their free ranges in memory, and deleting a file doesn't load its regions.
3. A log is condensed only when the result takes fewer blocks.
4. Scattered deletions cost a few appends, and startup replays no more than the shared log's limit.
5. I read back what I wrote, or I'm told that it's damaged. On a newly formatted device, files that carry their own checksums are as well protected as any others.
6. A power cut loses nothing that I committed, and never leaves half a file. Damage after a power cut doesn't bring back an older state unnoticed.
7. However full the device is, I can delete files and use their space again.
8. While one copy of the root is intact, the other doesn't cost me my files. If it has wrong bytes or can't be read, I can reach them as long as the device takes writes. If it reads wrong once, I keep what I committed. If it can't be read, neither what I committed nor what a mount showed me is undone or damaged when it becomes readable again, or when the power is cut during that mount.
9. A failed read never makes a mount say that the device has no file system.
10. With two copies, those of a log's block are at least 16 blocks apart, however full the device is. While one is intact, the other never keeps me from my files or changes an answer, other than a scrub's.
11. A free block that's bad never costs me files that I committed earlier. That doesn't cover a version that I replaced myself, since files aren't read back when they're written.
12. A scrub never harms what was intact, even if the power is cut during it. When it reports nothing, every copy and every file was intact.
13. Erasing a file changes no other file. Once it has succeeded, the file doesn't come back, and each block that held its bytes has only zeros until it's used again. If its only trouble is blocks that refuse the zeros, it leaves zeros in all the file's other blocks.

## Other rules that a user would notice

### Files and commits
- Files have flat names. A name is any text, of any length that fits on the device.
- Changes are also committed by themselves, once they fill an eighth of the shared log's limit, and when a write is short of room. So several changes aren't atomic together, but they become durable in order. Dropping a file system doesn't commit it.
- If a change or a commit fails partway, every call that needs the device fails with `:stopped` until the next mount. That change may or may not be there afterward.
- A damaged file can still be deleted.
- A file system is for one caller at a time.

### Room
- An empty file takes one block, and replacing a file needs room for both versions.
- Files can't take the reserve. With the default options and blocks of 4 KiB it's about 0.8% of a large device, plus as much as the catalog takes. With two copies it's twice that, and 31 blocks more. It's a larger share with smaller blocks or regions, and a device that can't hold it isn't formatted.
- No run is known to use up the reserve. If one did, the call would fail with `:full` as one that failed partway, and the device would keep its last commit.

### Regions and logs
- A summary rules out every request longer than the run that it can vouch for. If none promises a file whole, the file is split, although some unloaded region might have held it. Each piece is a request of its own, for which a region may be loaded.
- A commit may load a region, to find blocks for the logs themselves. Condensing a region's log isn't a load, so it isn't held to the summary or counted against `max_loaded`, and nor is the catalog, which may stay in memory with no cap.
- A condensed log is compared with the log as it stands on the device, before its waiting changes are appended.
- `shared_log_blocks` and a region's `log_blocks` count each block of a log once, however many copies it has.
- Apart from a scrub, a call reads the second copy of a log's block only when the first is bad, even to check a new block.
- A shelf's log is checked when it's first searched, and its entries are then kept in memory. Later damage to that log may go unnoticed, with the answers still right, until it's condensed, listed, audited, scrubbed or searched after another mount.

### Formatting and mounting
- A device keeps the format that it was given, so the version that formatted it can still mount it after this one has changed it. No option formats a device for an earlier version.
- A power cut while formatting can leave a device that mounts as `:damaged`, and has to be formatted again.
- A mount says `:not_formatted` only if it can read both of the first two blocks, and neither starts with at least six of the format's eight marker bytes. Damage that wipes out both markers can't be told from that.
- A mount writes only if a commit was cut off between the root's two copies, or if one copy is bad. It then writes the copy that it opens over the other. Unless that one had wrong bytes, this comes before it reads the shared log, so a mount that goes on to fail may have written.
- If the copy that can't be read, or that reads wrong, is the only one with a commit that was cut off, the mount drops that commit for good. But while a copy that read wrong refuses to be written over, a later mount may still find that commit, whole, and an audit may fail with `:damaged` on seeing it.

### Erasing
- An erase that fails before it has found the file, as when its shelf's log can't be read, changes nothing and doesn't stop the file system.
- An erase zeros whole blocks, even an empty file's, and doesn't read them back. If a write of zeros fails, it tries each of those blocks alone, and fails even if they all take their zeros then.

### Scrubbing and damage
- To a scrub, a copy of the root is intact only if it holds the last commit. A scrub that finds neither intact doesn't stop the file system, unless its sync fails.
- A scrub checks and repairs a lost log only from its newest block back to the one that's lost, since each block says where the one before it is.
- A scrub names just the files that `read` would fail on. It doesn't mind wrong bytes in the padding after a file's end, and doesn't check a file that was deleted or replaced since the last commit.
- Checksums catch accidents, not forgery. A forged device can give wrong answers, can make an erase zero blocks that aren't the file's, and can make a call ask for as much memory as the device has room.
- On the simulated device, a write cures an unreadable block for good, even if a power cut then loses that write.
