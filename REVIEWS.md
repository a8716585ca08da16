# Reviews

## 2027-01-09, at 7c150f4

### What was tried
- Reading the code and its claims against SPEC.md, TICKET.md, README.md and NOTES.md.
- About 18,000 random layouts, with blocks of 256 to 4,096 bytes, regions of 64 to 2^30 blocks, the shortest shared logs, and one copy or two. Each that could be formatted took 6,000 writes, deletions and erases, compared with a Map. They had names that were empty, very long or full of NULs, files that filled the device, and failed calls with and without a power cut. Every mount showed the last commit and some first part of the later changes, and kept to the shared log's limit. Audits and scrubs passed, and deleting everything gave back all the room but what the logs may keep. This found nothing.
- Millions of replacements on devices that were 90% to 100% full, devices of up to 16 TiB, and regions from very small to the largest allowed.
- A power cut at each call of an erase and of a commit, with a bad root before or after it, and the gaps that README.md and NOTES.md name, apart from forged devices.

### Bugs, worst first

**1. If a copy of the root reads wrong once after a cut-off commit, every file can be lost.** It takes a device whose wrong bytes don't last, as with a bad cable. Start as the ticket's cases do, with "a" and "b" committed on 4,000 blocks of 512 bytes, regions of 1,000 and `max_loaded` 1.
1. Mount, and write "c0" to "c19" with 100 bytes each. Call `fail_after(3)`, or 4 with two copies. Commit, which fails, and call `cut_power(0)`.
2. Mount while the read of block 1 succeeds with one wrong byte. On the simulated device, call `corrupt(1, 100)` before the mount and again after it, which puts the byte back. The mount lists "a" and "b".
3. Write "d" with 30,000 bytes, don't commit, and mount again.

The right answer is a mount with "a" and "b". They were committed, block 0 was intact throughout, and the device took every write after the cut (rules 4 and 8). That's what happens if the read in step 2 fails outright. But the mount in step 3 **fails with `:damaged`, and so does the next**, with one copy or two.

**2. With very large regions, storing files takes minutes.** On 2^30 blocks of 4 KiB, format with `region_blocks: 1 << 30`, which is allowed. Write 3,000,000 blank files of 32 KiB, and commit after every 1,000. It should take seconds: the default regions take 4.7 s, and the only costs that options.stet gives for larger ones are memory and slower loads, of which there's one. It took **163 s**, and 17 s with regions of 2^27.

**3. With small regions, storing files takes minutes.** Write the same files on the benchmark's 2^25 blocks, with `region_blocks: 256`. It should take seconds, as it does with the default (3.4 s). It took **110 s**, and 32 s with 512, so halving the regions' size nearly quadruples the time.

### For the owner to decide
Each of these was seen. README.md or NOTES.md allows or names it, unless it says otherwise, but it could hurt a user.
- **One block that takes no writes can stop all writing for good.** On a device with one region, make the first block of "a" refuse writes, and erase "a". The erase fails, and leaves all three blocks whole and "a" gone. After each new mount, writing even five bytes fails with `:device_failed`, though over 3,000 blocks are free, with one copy or two.
- **An erase that's cut off can leave the photograph whole, with no way to erase it.** That happened at four of the seven calls of a small erase. It's the open question in NOTES.md.
- **Bytes can stay on the device in two ways that README.md's limits don't list.** A file that a power cut loses before its commit leaves its bytes, and has no name to erase. Formatting leaves the old files' bytes too.
- **One power cut and one bad block can lose every file, even with two copies.** If a cut tears a copy of the root, the next mount succeeds and leaves it torn, without saying so. If the other copy goes bad before the next commit or scrub, the mount fails. The other order does it too: block 0 goes bad while mounted, and a cut tears block 1. Each lost everything in 16 or 17 of 100 cuts at that write.
- **A copy of the root that can be neither read nor written fails every mount,** though the other is intact. There's no way to mount just for reading.
- **With the default of one copy, one bad block can lose every file.** With 1,000 small files on 4,000 blocks, any one of 14 blocks failed the mount, and any one of 22 more lost the only shelf.
- **A second mount silently loses committed files.** Two mounts each wrote and committed a file, and only the second one's was there afterward.
- **Names that are made to collide are slow.** Writing 80,000 took 21 s.
- **On a full device, deleting a file doesn't always make room to write it again.** That was refused 10 times in 9,895, and 19 times in 9,787 with two copies. Rule 7 can be read as promising it.

## 2027-01-09, second review, at cfd1e37

This one looked where the first didn't. The code is unchanged, so that review's bugs and gaps still stand.

### What was tried
- Reading the code again, and calling it from another project, added as README.md says.
- About 4,000 random layouts, compared with a Map, with blocks of odd sizes from 256 to 65,536 bytes. Their device let a failed write land or tear, tore blocks by sectors in any order, failed and then recovered, and gave passing wrong reads of any block but the root's. Each of 296,000 mounts showed the last commit and some first part of the later changes, and passed an audit. This found nothing.
- About 2.4 million forged roots, with lies in the layout too. Half of them mounted, and no call panicked or hung.
- A file of 5 GiB, a name of 200 MiB, blocks of 1 MiB, a device of 2^40 blocks, a million names in each of eight patterns, and files of 64 MiB on a device full of small holes. These found nothing.
- Erasing millions of files on devices of several sizes, and up to 30 million replacements on nearly full ones.
- Devices that say that a write is done and drop it, and blocks that take writes but stay unreadable.

### Bugs, worst first

**1. After a dropped write, reading a file can give another file's bytes, with no warning.** It takes a device that reports a write as done but keeps the old bytes, and two files of one size that each end with their own CRC-32C, as checksummed records may. Nothing is forged. Use 4,000 blocks of 512 bytes, regions of 1,000 and `max_loaded` 1.
1. Write "alice" with the text `alice owes 100`, followed by that text's CRC-32C in four bytes, lowest first. It goes to block 3. Commit, delete it, and commit.
2. Make the device drop writes to block 3. Write "bobby" with `bobby owes 999` and its CRC-32C, commit, and mount.
3. Read "bobby", and scrub.

The read should fail with `:damaged`, and the scrub should name "bobby" (rules 4 and 13, and "checksums catch accidents"). That's what happens without the last four bytes. But the read **returns `alice owes 100`** and its checksum, and the scrub names no file, with one copy or two.

**2. On a large device, erasing files takes minutes.** Format 2^35 blocks of 512 bytes, which is 16 TiB, with the default options. Write 3,000,000 blank files of 32 KiB, with a commit after every 1,000, and erase 2,000,000 of them in a random order. It should take seconds. README.md gives about 5 s for that many, and on 2^28 blocks the same calls take 5.1 s, with as many writes and syncs and more reads. It took **279 s**. Deleting them on the large device, with a commit after every 1,000, takes 2.8 s.

### For the owner to decide
Each of these was seen.
- **With one copy, deleting the file that a scrub names can lose all the others.** README.md says that a bad block may be given out again, but warns only of a damaged file or a failed write. On 4,000 blocks of 512 bytes with the default options, commit about 1,000 small files, and make the first one's block stay unreadable while it takes writes. A scrub names that file. Delete it, commit, delete 20 more and commit. All of that succeeds. But with each count of files from 1,000 to 1,099, the next mount failed 28 times in 100, and the only shelf was lost 6 more times. With two copies nothing was lost.
- **The root's two copies are next to each other, even when the logs' are 16 blocks apart.** One run of damage over blocks 0 and 1 fails every mount. With blocks of 512 bytes on a drive with sectors of 4 KiB, that's one bad sector. If it happens while mounted, a scrub fails and repairs nothing, and `commit()` with no changes succeeds and writes nothing. Committing any change saves every file, which README.md doesn't say.
- **If one copy of the root drops its writes and the other goes bad, an old state comes back unnoticed.** Commit "a", make block 0 drop writes, write "b" and erase "a". After block 1 is corrupted, a mount lists just "a", and an audit passes. It takes two faults, but rule 15 says that an erased file doesn't come back.
- **A device that's kept nearly full suddenly gets about ten times slower.** Store 3,900,000 photographs of random sizes up to 64 KiB on the benchmark's device, which takes 99.85% of its room. Then keep deleting one at random and writing a new one, with a commit after every 1,000 changes. The first three million pairs take under 3 s a million. From then on, about every second write loads a region, and a million take 21 to 29 s. Ten million took 181 s, against 27 s with 3,870,000 photographs, or 32 s with `max_loaded` 256. It may be the price of keeping files whole, but README.md's costs don't give it.
