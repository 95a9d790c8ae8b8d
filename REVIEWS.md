# Reviews

Bugs 1 to 3 and gap 7 have since been mended, and README.md now warns of gap 9.

## 2027-01-08, at 6a4fc38
Two bugs. I found no wrong selection, no lost saved frame and no way past the access rules.

### Bugs
**1. A picture that's damaged past its first 64 KiB gets 200 and is cut short, not 503.**
- Input, on the built server: upload three pictures of 300,009 bytes, for three days, and save them
  as a sequence. Flip one bit at byte 200,000 of the second one's file in DATA/blobs. Download them
  as README.md does, with `curl -s -OJ "$URL/sequences/$ID/frames/[1-3]"` as a partner.
- Right: frame 2 gets 503. README.md says "A picture that the disk has lost or damaged gets 503",
  and that's how anyone learns to have it mended. Real webcam pictures are often over 64 KiB.
- Seen: 200 with the whole `content-length`, and the connection closes after 196,608 bytes. curl
  7.88 prints nothing, exits with 0, and leaves a short 00002.jpg between two good frames. The
  editor's picture route also gives 200. A flip at byte 60,000 gets 503, and one at 70,000 doesn't.
  The log does report the damage, no wrong byte is sent, and a repeat mends it.

**2. On a very slow disk, thinning makes a camera's uploads fail with 503.** I saw this only in
scenes with `set_disk_fault(:slow(1s))`. At 200 ms a sync every new frame got 201, as it did on a
real disk.
- Input A: upload 500 frames a second apart, kill the server for 31 days, start it, slow the disk
  and resume thinning. Then upload new frames, one after another.
- Input B: the same, but before slowing the disk, upload 400 of today's frames and wait 2 minutes.
  After the resume, send those 400 again at once, and then one new frame.
- Right: 201 for each new frame. Rule 8 in NOTES.md says that uploads don't wait for thinning, and
  a camera that doesn't retry loses the picture.
- Seen: in A, the upload that's sent 58 s after the resume gets 503 `unavailable`, 9 s later. With
  3,000 frames it's the same, but if those are too young to thin, all get 201. In B, the new frame
  gets 503 after 21 s. With nothing to thin, it gets 201 after 12 s.

### For the owner to decide
I tried each of these. README.md or NOTES.md allows them, but they could hurt.
1. **A face in a saved sequence can't be erased in one step.** The editor gets 409, which doesn't say
   which sequences have the frame, and partners can download it until all of those are deleted.
   That's the open question in NOTES.md.
2. **An erased picture can come back unnoticed.** If the camera sends it again, it gets 201 and is
   shown again. That includes a repeat that began before the erasure, and whose last byte came 2 s
   after the 204. Striking it before erasing keeps it out of new films, but not off the disk.
3. **A 204 can leave the picture there.** Erase with an `Idempotency-Key`, let the camera send the
   frame again, and erase with the same key. That gets 204, and the picture still gets 200.
4. **A slow clock cuts short a new upload's 30 days.** With the clock 60 days slow, live frames got
   400, and 60 old ones were accepted. Once it was put right and an editor resumed thinning, 59 of
   those went, minutes after their upload. NOTES.md only warns of uploads while the clock is ahead.
5. **Small leaps add up.** Six leaps of 6 days, 5 s apart, paused nothing, and cut 60 new frames to 6.
6. **Erasing an old frame can empty its stretch,** since thinning has taken its neighbors. Ten frames
   became one, and then none, with no warning. After two years that's 6 hours of the day.

### What else I tried
All on the built server, and all were right:
- 300 random archives with strikes, erasures, daily hours and filling, against a brute-force search.
  Previews, saves and downloads agreed.
- Odd times (offsets, a leap second, the year 0, nanoseconds), titles, paths, cursors and hours,
  reused idempotency keys, bodies that are cut short, and pictures of 20 MiB and a byte more.
- Eight `kill -9`s while eight callers uploaded, repeated and erased. No erased picture was shown,
  and none stayed on the disk, even with a kill right after the 204 in a million-frame archive.
- A million frames, in 22 shapes of period chosen to strain memory. None took over 4 s. Eight
  selections at once took 8 s, and the saves among them refused a frame that was erased meanwhile.
- Thinning 300,000 frames, 2,000 of them struck, beside a 10,000-frame sequence. A scratch build
  wrote them as due, and this build left just what README.md's rules say, in 40 s. No new upload
  took over 0.1 s meanwhile.
- A journal that's cut short, damaged or gone, and a second server on the same folder. Erasing with
  the pictures behind a link, with memory full, and in test/old_archive.

I didn't try a backup and restore, since this copy of Stet leaves out `stet doc BACKUPS`.

## 2027-01-09, at 8c12886
A second review, of what the first didn't try. One more bug, which needs the pictures' disk to be
away. The code hasn't changed, so the two above are still open.

### Bugs
**3. A picture that's erased while its disk is away gets 204, and stays on that disk for good.**
- Input, on the built server: link DATA/blobs to a folder under `MORE_DATA`, as package.stet allows
  for a second disk, and upload three frames. Move that folder aside and leave an empty one, which
  is how a mount point looks without its disk. The second frame's picture now gets 503. Erase that
  frame, put the folder back 5 s later, and restart.
- Right: the file goes once its disk is back, or else the erasure is refused. TICKET.md says "Its
  picture leaves the disk", and the editor tells a visitor so on the strength of that 204.
- Seen: 204, and the frame then gets 404, but its file is still there after the restart. The log
  doesn't say that a file was left. It's the same with no link, if the server starts while
  DATA/blobs is empty. In a scene, such a file was still there 80 days later. If the link dangles
  instead, the log does say so, and the file goes once the folder is back.

### For the owner to decide
I tried each of these too: 7 and 8 in scenes, and the rest on the built server.

7. **README.md's way to erase a face from a saved film can lose the rest of that film.** It says to
   delete the sequence, erase, and save again, but thinning goes on between those steps.
   - I uploaded 20 days, each with a frame at 12:00 (brightness 50, clarity 70) and one at 12:05
     (brightness 20 and 80 by turns, clarity 90). A film of 20 had the noon frames, at cost 0.
   - Two minutes before their weekly review, I deleted it and erased its first frame. When I saved
     it again 5 minutes later, the other 19 had been thinned for good, and it cost 11,400.
   - That's the worst timing, but frames that were uploaded together, or fell due during a long
     stop, are reviewed together.
   - Another order kept all 19, at cost 305: strike the frame, save the new film, delete the old
     one, and then erase.
8. **Thinning puts gaps in README.md's own "year in one minute", even in perfect weather.** With a
   usable frame every 10 minutes from 12:00 to 15:00 all through 2026, that request had no gaps
   before thinning, and 203 of 1,440 on 31 January 2027. Its intervals are 46 minutes, and frames
   over 180 days old are an hour apart. README.md's advice is to save while the frames are young,
   but by the end of a year, half of a live camera's are already that old.
9. **Restoring just the pictures brings back erased ones, which then can't be erased.** Copy DATA,
   erase a frame, lose DATA/blobs, and put that folder back from the copy. "Erase the frame again",
   as README.md says, gets 404. The file isn't served, but it stays on the disk, even if the camera
   sends that frame again and it's erased again. After a restore of all of DATA, erasing works.
10. **A restore brings back a camera's replaced key.** The old key got 201 and the new one 401, so a
    camera that was shut out is let in again. README.md only warns about erasures.
11. **A plain copy of a running archive can lack pictures.** README.md says to back up DATA, and not
    to stop the server first. Of ten copies by `cp -a`, amid constant uploads, repeats and erasures,
    all opened, but six listed one or two frames whose pictures got 503. `cp` did exit with 1 for
    those six.
12. **Losing the empty file DATA/blobs/-kit stops all uploads,** as a copy that skips empty files
    would. They get 500, even after a restart, while `/healthz` says ok. The log says how to mend it.
13. **A camera that sends an `Idempotency-Key` with each frame can upload only 100,000 a day.** The
    next got 429, with a `retry-after` of nearly a day, and 201 without a key. That's the library's
    default, which a big import would meet, and README.md's Sizes doesn't give it.

### What else I tried
All were right. They were on the built server, but for the last.
- Archives that the builds at 7ffa857 and 209a6fd wrote, opened by this one. Sequences, downloads,
  a retried save, repeats and erasures all held. Those builds then refuse the newer data.
- Eight callers saving, downloading, deleting, striking, uploading and erasing the same 600 frames,
  through five kills and five clean stops, with 756 saves. No sequence lost or changed a picture, no
  deleted one came back, and just one file was left for each frame.
- Pictures' files swapped, lost, or replaced by a link or a folder, and all of DATA/blobs lost, with
  and without a restart. Each got 503, and a repeat mended it. With DATA replaced under the running
  server, writes got 503.
- Up to 16 previews or saves at once from 999,000 frames, with `STET_MEMORY` unset, 2G, 1200M and
  1G. At the last two, many were refused as low on memory, but one alone always worked. The server
  stayed up, and another camera's uploads all got 201 within 0.2 s. It also restarts with memory full.
- Resumed and conditional downloads, HEAD, chunked, partial and encoded uploads, retries of a
  registration and of a new key, doubled or empty parameters, and odd scores and frame numbers.
- In scenes: an upload across midnight, and erasing with the clock decades slow, 1,000 days ahead,
  or while 3,000 frames were being thinned.

Stet's own backup tool is still untried, since this copy of Stet leaves it out.
