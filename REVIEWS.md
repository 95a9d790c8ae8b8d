# Reviews

## 2027-01-08, at 6a4fc38
Two bugs. I found no wrong selection, no lost saved frame and no way past the access rules.

### Bugs
**1. A picture that's damaged past its first 64 KiB gets 200 and is cut short, not 503.**
- Input, on the built server: upload three pictures of 300,009 bytes, for three days, and save them
  as a sequence. Flip one bit at byte 200,000 of the second one's file in DATA/blobs. Download them
  as README.md does, with `curl -s -OJ "$URL/sequences/$ID/frames/[1-3]"` as a partner.
- Right: frame 2 gets 503. README.md says "A picture that the disk has lost or damaged gets 503",
  and that's how anyone learns to have it mended. Real webcam pictures are often over 64 KiB.
- Seen: 200 with the whole `content-length`, and the connection closes after 196,608 bytes. curl
  7.88 prints nothing, exits with 0, and leaves a short 00002.jpg between two good frames. The
  editor's picture route also gives 200. A flip at byte 60,000 gets 503, and one at 70,000 doesn't.
  The log does report the damage, no wrong byte is sent, and a repeat mends it.

**2. On a very slow disk, thinning makes a camera's uploads fail with 503.** I saw this only in
scenes with `set_disk_fault(:slow(1s))`. At 200 ms a sync every new frame got 201, as it did on a
real disk.
- Input A: upload 500 frames a second apart, kill the server for 31 days, start it, slow the disk
  and resume thinning. Then upload new frames, one after another.
- Input B: the same, but before slowing the disk, upload 400 of today's frames and wait 2 minutes.
  After the resume, send those 400 again at once, and then one new frame.
- Right: 201 for each new frame. Rule 8 in NOTES.md says that uploads don't wait for thinning, and
  a camera that doesn't retry loses the picture.
- Seen: in A, the upload that's sent 58 s after the resume gets 503 `unavailable`, 9 s later. With
  3,000 frames it's the same, but if those are too young to thin, all get 201. In B, the new frame
  gets 503 after 21 s. With nothing to thin, it gets 201 after 12 s.

### For the owner to decide
I tried each of these. README.md or NOTES.md allows them, but they could hurt.
1. **A face in a saved sequence can't be erased in one step.** The editor gets 409, which doesn't say
   which sequences have the frame, and partners can download it until all of those are deleted.
   That's the open question in NOTES.md.
2. **An erased picture can come back unnoticed.** If the camera sends it again, it gets 201 and is
   shown again. That includes a repeat that began before the erasure, and whose last byte came 2 s
   after the 204. Striking it before erasing keeps it out of new films, but not off the disk.
3. **A 204 can leave the picture there.** Erase with an `Idempotency-Key`, let the camera send the
   frame again, and erase with the same key. That gets 204, and the picture still gets 200.
4. **A slow clock cuts short a new upload's 30 days.** With the clock 60 days slow, live frames got
   400, and 60 old ones were accepted. Once it was put right and an editor resumed thinning, 59 of
   those went, minutes after their upload. NOTES.md only warns of uploads while the clock is ahead.
5. **Small leaps add up.** Six leaps of 6 days, 5 s apart, paused nothing, and cut 60 new frames to 6.
6. **Erasing an old frame can empty its stretch,** since thinning has taken its neighbors. Ten frames
   became one, and then none, with no warning. After two years that's 6 hours of the day.

### What else I tried
All on the built server, and all were right:
- 300 random archives with strikes, erasures, daily hours and filling, against a brute-force search.
  Previews, saves and downloads agreed.
- Odd times (offsets, a leap second, the year 0, nanoseconds), titles, paths, cursors and hours,
  reused idempotency keys, bodies that are cut short, and pictures of 20 MiB and a byte more.
- Eight `kill -9`s while eight callers uploaded, repeated and erased. No erased picture was shown,
  and none stayed on the disk, even with a kill right after the 204 in a million-frame archive.
- A million frames, in 22 shapes of period chosen to strain memory. None took over 4 s. Eight
  selections at once took 8 s, and the saves among them refused a frame that was erased meanwhile.
- Thinning 300,000 frames, 2,000 of them struck, beside a 10,000-frame sequence. A scratch build
  wrote them as due, and this build left just what README.md's rules say, in 40 s. No new upload
  took over 0.1 s meanwhile.
- A journal that's cut short, damaged or gone, and a second server on the same folder. Erasing with
  the pictures behind a link, with memory full, and in test/old_archive.

I didn't try a backup and restore, since this copy of Stet leaves out `stet doc BACKUPS`.
